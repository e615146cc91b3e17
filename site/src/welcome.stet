// What a visitor sees around the forms for signing in.
import icons { Icon }
import messages
import ./parts { other_language }

table Say      | text: Literal? {
  school       | `Night school · Recife`
  title        | `What would bring you back?`
  introduction | `The bus fare, the children, the starting time. Tell us what keeps you away from class, and we'll look for the changes that bring the most people back.`
  duration     | `It takes about two minutes.`
}

Say is translated

// Each character is one of the school's windows, which is lit if it's a star.
const facade = "*..*.**..*.*..**.*.*..*."

pub view Welcome(children: view()) {
  <main class="welcome">
    <div class="night">
      <p class="school"><Icon name={icons.moon_star}/>{say(:school)}</p>
      <h1>{say(:title)}</h1>
      <p>"{say(:introduction)} {say(:duration)}"</p>
      <div class="facade" aria-hidden="true">
        for i, window in facade.bytes key i { <span class.lit={window == '*'}></span> }
      </div>
    </div>
    <div class="entrance">
      children()
      (language, link) = other_language()
      <a href={link}>{language}</a>
    </div>
  </main>
}
