{
  "deps/extra/data_table/data_table.Say.table_ascending: {column}, ascending": "{column}, crescente",
  "deps/extra/data_table/data_table.Say.table_blank: (blank)": "(em branco)",
  "deps/extra/data_table/data_table.Say.table_clear_filters: Clear filters": "Limpar filtros",
  "deps/extra/data_table/data_table.Say.table_clear_selection: Clear selection": "Limpar seleção",
  "deps/extra/data_table/data_table.Say.table_columns: Columns": "Colunas",
  "deps/extra/data_table/data_table.Say.table_descending: {column}, descending": "{column}, decrescente",
  "deps/extra/data_table/data_table.Say.table_filter: Filter by {column}": "Filtrar por {column}",
  "deps/extra/data_table/data_table.Say.table_filter_in_use: Filter by {column} ({count, number})": "Filtrar por {column} ({count, number})",
  "deps/extra/data_table/data_table.Say.table_loading: Loading…": "Carregando…",
  "deps/extra/data_table/data_table.Say.table_no: No": "Não",
  "deps/extra/data_table/data_table.Say.table_no_matches: No results": "Nenhum resultado",
  "deps/extra/data_table/data_table.Say.table_no_matches_hint: Try other words, or fewer filters.": "Tente outras palavras ou menos filtros.",
  "deps/extra/data_table/data_table.Say.table_no_rows: Nothing here yet": "Nada por aqui ainda",
  "deps/extra/data_table/data_table.Say.table_number: {n, number}": "{n, number}",
  "deps/extra/data_table/data_table.Say.table_page_size: Rows per page": "Linhas por página",
  "deps/extra/data_table/data_table.Say.table_reset: Reset": "Limpar",
  "deps/extra/data_table/data_table.Say.table_resize: Resize {column}": "Redimensionar {column}",
  "deps/extra/data_table/data_table.Say.table_search: Search": "Buscar",
  "deps/extra/data_table/data_table.Say.table_select_all: Select all {total, number}": "Selecionar todas as {total, number}",
  "deps/extra/data_table/data_table.Say.table_select_page: Select all rows shown": "Selecionar todas as linhas exibidas",
  "deps/extra/data_table/data_table.Say.table_select_row: Select {row}": "Selecionar {row}",
  "deps/extra/data_table/data_table.Say.table_selected: {count, number} of {total, number} selected": "{count, number} de {total, number} selecionadas",
  "deps/extra/data_table/data_table.Say.table_showing: {first, number}–{last, number} of {total, number}": "{first, number}–{last, number} de {total, number}",
  "deps/extra/data_table/data_table.Say.table_sort: Sort by": "Ordenar por",
  "deps/extra/data_table/data_table.Say.table_sort_rank: {column}, sort {rank, number}": "{column}, ordem {rank, number}",
  "deps/extra/data_table/data_table.Say.table_unsorted: Default order": "Ordem padrão",
  "deps/extra/data_table/data_table.Say.table_yes: Yes": "Sim",
  "deps/extra/data_table/pagination.Say.pagination_next: Next page": "Próxima página",
  "deps/extra/data_table/pagination.Say.pagination_number: {page, number}": "{page, number}",
  "deps/extra/data_table/pagination.Say.pagination_page: Page {page, number}": "Página {page, number}",
  "deps/extra/data_table/pagination.Say.pagination_pages: Pages": "Páginas",
  "deps/extra/data_table/pagination.Say.pagination_previous: Previous page": "Página anterior",
  "document: What Would Bring You Back": "O Que Faria Você Voltar",
  "site/src/account_screen.Say.change: Change password": "Trocar a senha",
  "site/src/account_screen.Say.changed: Your password has been changed.": "Sua senha foi trocada.",
  "site/src/account_screen.Say.new_password: New password": "Nova senha",
  "site/src/account_screen.Say.old_password: Current password": "Senha atual",
  "site/src/account_screen.Say.title: Your account": "Sua conta",
  "site/src/additions.Say.change: Change": "Mudança",
  "site/src/additions.Say.cost: Cost": "Custo",
  "site/src/additions.Say.gain: More students": "Alunos a mais",
  "site/src/additions.Say.introduction: Each cost is the whole rise in the plan's total. That includes what the newly freed students need from changes that are already in the plan.": "Cada custo é todo o aumento no total do plano. Isso inclui o que os alunos a mais precisam das mudanças que já estão no plano.",
  "site/src/additions.Say.none_left: The plan already has every change that has a cost.": "O plano já inclui todas as mudanças com custo informado.",
  "site/src/additions.Say.shortfall: Extra money needed": "Dinheiro que falta",
  "site/src/additions.Say.title: What one more change would add": "O que mais uma mudança traria",
  "site/src/answers_form.Say.discard: Discard them": "Descartar",
  "site/src/answers_form.Say.go_back: Go back": "Voltar",
  "site/src/answers_form.Say.new: New": "Novo",
  "site/src/answers_form.Say.not_open: The survey isn't open yet. The director is still writing the questions.": "A pesquisa ainda não abriu. A direção está escrevendo as perguntas.",
  "site/src/answers_form.Say.nothing: Nothing is in the way": "Nada impede",
  "site/src/answers_form.Say.nothing_detail: No obstacle is ticked, so the school will take this to mean that coming back is already possible.": "Nenhum obstáculo foi marcado, então a escola vai entender que já é possível voltar.",
  "site/src/answers_form.Say.nothing_question: Is nothing in the way?": "Nada impede a volta?",
  "site/src/answers_form.Say.other: Something else that isn't listed": "Outro motivo que não está na lista",
  "site/src/answers_form.Say.other_hint: Leave this blank unless it would still be in the way once everything above was solved.": "Só preencha se isso continuar impedindo a volta mesmo com tudo acima resolvido.",
  "site/src/answers_form.Say.unsaved: These answers haven't been saved. Leave without them?": "Estas respostas não foram salvas. Sair sem salvar?",
  "site/src/app.Say.go_home: Go to the start": "Ir para o início",
  "site/src/best_plan.Say.already_free: That includes {count} who ticked no obstacle.": "Isso inclui {count, plural, one {# que não marcou} other {# que não marcaram}} nenhum obstáculo.",
  "site/src/best_plan.Say.call_back: See who to call back": "Ver quem chamar de volta",
  "site/src/best_plan.Say.changes: {count, plural, =0 {No change to make} one {Make this change} other {Make these # changes}}": "{count, plural, =0 {Nenhuma mudança a fazer} one {Faça esta mudança} other {Faça estas # mudanças}}",
  "site/src/best_plan.Say.close: One more change away": "Falta uma mudança",
  "site/src/best_plan.Say.freed: Could return": "Pode voltar",
  "site/src/best_plan.Say.further: Two or more changes away": "Faltam duas ou mais mudanças",
  "site/src/best_plan.Say.head_count: For {count, plural, one {# student} other {# students}}": "Para {count, plural, one {# aluno} other {# alunos}}",
  "site/src/best_plan.Say.headline: {freed} of {replied, plural, one {# student} other {# students}} could return": "{freed} de {replied, plural, one {# aluno} other {# alunos}} {freed, plural, =0 {poderiam} one {poderia} other {poderiam}} voltar",
  "site/src/best_plan.Say.left: That leaves {amount} of the {budget} budget.": "Sobram {amount} do orçamento de {budget}.",
  "site/src/best_plan.Say.no_changes: Nothing that this budget can pay for would free anyone else.": "Nada que caiba neste orçamento traria mais alguém de volta.",
  "site/src/best_plan.Say.out_of_reach: Need something that has no price yet": "Falta algo que ainda não tem preço",
  "site/src/best_plan.Say.removes: Removes: {obstacle}": "Resolve: {obstacle}",
  "site/src/best_plan.Say.total: Total": "Total",
  "site/src/call_buttons.Say.call_next: Call the next student": "Ligar para o próximo",
  "site/src/call_buttons.Say.declined: Doesn't want to take part": "Não quer participar",
  "site/src/call_buttons.Say.no_answer: No answer": "Não atendeu",
  "site/src/call_buttons.Say.no_answers: No answers this time?": "Sem respostas desta vez?",
  "site/src/call_buttons.Say.wrong_number: Wrong number": "Número errado",
  "site/src/call_form.Say.erase: Erase": "Apagar",
  "site/src/call_form.Say.erase_answers: Erase the answers": "Apagar as respostas",
  "site/src/call_form.Say.erase_question: Erase these answers?": "Apagar estas respostas?",
  "site/src/call_form.Say.legend: Read out every obstacle, and tick each one that keeps them away.": "Leia todos os obstáculos e marque cada um que impede a volta.",
  "site/src/call_form.Say.recorded: Recorded by {name} on {day}.": "Anotado por {name} em {day}.",
  "site/src/call_form.Say.save: Save the answers": "Salvar as respostas",
  "site/src/call_form.Say.saved: The answers have been saved.": "As respostas foram salvas.",
  "site/src/call_form.Say.script: “Hello, this is {name}, from the night school. We'd like to know what would bring you back. May I read you a short list?”": "“Olá, aqui é {name}, da escola noturna. A gente queria saber o que faria você voltar. Posso ler uma lista rapidinho?”",
  "site/src/clear_words.Say.by_ticks_alone: They'll then count by their ticks alone.": "Daí em diante, vale só o que essa pessoa marcou.",
  "site/src/clear_words.Say.clear: Clear": "Apagar",
  "site/src/clear_words.Say.clear_detail: “{words}” will be taken out of their reply, which can't be undone.": "O texto “{words}” vai sair da resposta, e não dá para desfazer.",
  "site/src/clear_words.Say.clear_one: Clear what {name} said": "Apagar o que {name} disse",
  "site/src/clear_words.Say.clear_question: Clear what {name} said?": "Apagar o que {name} disse?",
  "site/src/clear_words.Say.go_back: Go back": "Voltar",
  "site/src/clear_words.Say.own_words: The student entered this, so only they can change it.": "Foi o próprio aluno que enviou, então só ele pode mudar.",
  "site/src/clear_words.Say.ticked_nothing: They ticked nothing, so they'll count as able to return under every plan.": "Essa pessoa não marcou nada, então vai contar como alguém que pode voltar em qualquer plano.",
  "site/src/head_count_screen.Say.back: The plan": "O plano",
  "site/src/head_count_screen.Say.name: Name": "Nome",
  "site/src/head_count_screen.Say.nobody: Nobody is paid for.": "Nenhum aluno é atendido.",
  "site/src/head_count_screen.Say.phone: Phone": "Telefone",
  "site/src/head_count_screen.Say.summary: {count, plural, =0 {This change isn't in the current plan.} one {The current plan pays for # student.} other {The current plan pays for these # students.}}": "{count, plural, =0 {Esta mudança não está no plano atual.} one {O plano atual paga por # aluno.} other {O plano atual paga por estes # alunos.}}",
  "site/src/layout.Say.app_name: What Would Bring You Back": "O Que Faria Você Voltar",
  "site/src/layout.Say.newcomers: Newcomers": "Cadastros",
  "site/src/layout.Say.obstacles: Obstacles": "Obstáculos",
  "site/src/layout.Say.people: Accounts": "Contas",
  "site/src/layout.Say.plan: Plan": "Plano",
  "site/src/layout.Say.replies: Replies": "Respostas",
  "site/src/layout.Say.sign_in_again: Sign in again": "Entre de novo",
  "site/src/layout.Say.sign_out: Sign out": "Sair",
  "site/src/layout.Say.students: Students": "Alunos",
  "site/src/layout.Say.your_account: Your account": "Sua conta",
  "site/src/layout.Say.your_menu: Your menu": "Seu menu",
  "site/src/layout.Say.your_reply: Your reply": "Sua resposta",
  "site/src/newcomer_search.Say.choose: Choose one of the options.": "Escolha uma das opções.",
  "site/src/newcomer_search.Say.match_chosen: Match": "Vincular",
  "site/src/newcomer_search.Say.more: There are more. Type more of the name, or the number.": "Há mais resultados. Digite mais do nome, ou o telefone.",
  "site/src/newcomer_search.Say.search: Search the list": "Buscar na lista",
  "site/src/newcomers_screen.Say.add: Add to the list": "Incluir na lista",
  "site/src/newcomers_screen.Say.add_anyway: Add as someone else": "Incluir como outra pessoa",
  "site/src/newcomers_screen.Say.add_detail: The list already has: {students}. A family may share a phone, but if this is the same person, they'd be counted twice.": "A lista já tem: {students}. Uma família pode usar o mesmo telefone, mas, se for a mesma pessoa, ela seria contada duas vezes.",
  "site/src/newcomers_screen.Say.add_one: Add {name} to the list": "Incluir {name} na lista",
  "site/src/newcomers_screen.Say.add_question: Add {name} as someone else?": "Incluir {name} como outra pessoa?",
  "site/src/newcomers_screen.Say.disable: Disable": "Desativar",
  "site/src/newcomers_screen.Say.disable_detail: Their reply won't count. You can enable the account again under Accounts.": "A resposta dessa pessoa não vai contar. Você pode reativar a conta em Contas.",
  "site/src/newcomers_screen.Say.disable_question: Disable the account of {name}?": "Desativar a conta de {name}?",
  "site/src/newcomers_screen.Say.go_back: Go back": "Voltar",
  "site/src/newcomers_screen.Say.has_account: Already has an account": "Já tem uma conta",
  "site/src/newcomers_screen.Say.introduction: These people have replied online. Each reply counts once you've found its author on the list, so that nobody is counted twice.": "Estas pessoas responderam pelo site. Cada resposta passa a contar quando você encontra a pessoa na lista, para ninguém ser contado duas vezes.",
  "site/src/newcomers_screen.Say.likely: They may be on the list as:": "Pode estar na lista como:",
  "site/src/newcomers_screen.Say.match_one: {newcomer} is {student}": "{newcomer} é {student}",
  "site/src/newcomers_screen.Say.nobody: Nobody is waiting to be matched.": "Ninguém está esperando para ser vinculado.",
  "site/src/newcomers_screen.Say.same_person: Same person": "É a mesma pessoa",
  "site/src/newcomers_screen.Say.title: Newcomers": "Cadastros",
  "site/src/newcomers_screen.Say.turn_away: Not a former student": "Não é ex-aluno",
  "site/src/obstacle_forms.Say.cost: Fixed cost in reais": "Custo fixo em reais",
  "site/src/obstacle_forms.Say.cost_hint: Paid however many return, over the same period as the budget.": "Não depende de quantos voltam, e vale para o mesmo período do orçamento.",
  "site/src/obstacle_forms.Say.edit_obstacle: Edit obstacle": "Editar obstáculo",
  "site/src/obstacle_forms.Say.group_cost: Cost per group in reais": "Custo por grupo em reais",
  "site/src/obstacle_forms.Say.group_cost_hint: Paid for each group of those who return, even if it isn't full. While both costs are blank, no plan includes this change.": "Pago por cada grupo de alunos que voltam, mesmo incompleto. Enquanto os dois custos estiverem em branco, nenhum plano inclui esta mudança.",
  "site/src/obstacle_forms.Say.group_size: Students in a group": "Alunos por grupo",
  "site/src/obstacle_forms.Say.group_size_hint: Leave it blank for a cost per student.": "Deixe em branco se o custo for por aluno.",
  "site/src/obstacle_forms.Say.new_obstacle: New obstacle": "Novo obstáculo",
  "site/src/obstacle_forms.Say.obstacle: What keeps students away": "O que afasta os alunos",
  "site/src/obstacle_forms.Say.obstacle_hint: Students tick these words.": "É este o texto que os alunos marcam.",
  "site/src/obstacle_forms.Say.remedy: The change that removes it": "A mudança que resolve",
  "site/src/obstacle_forms.Say.rewording_hint: Ticks stay with the obstacle, so keep its meaning the same.": "As marcações continuam valendo, então não mude o sentido.",
  "site/src/obstacles_screen.Say.add: Add an obstacle": "Incluir obstáculo",
  "site/src/obstacles_screen.Say.edit_one: Edit {name}": "Editar {name}",
  "site/src/obstacles_screen.Say.no_cost: No cost yet": "Falta o custo",
  "site/src/obstacles_screen.Say.no_obstacles: The survey opens as soon as it has an obstacle. Add them all before you start calling.": "A pesquisa abre assim que tiver um obstáculo. Inclua todos antes de começar a ligar.",
  "site/src/obstacles_screen.Say.put_back: Put back": "Recolocar",
  "site/src/obstacles_screen.Say.put_one_back: Put {name} back": "Recolocar “{name}”",
  "site/src/obstacles_screen.Say.summary: {count} of {most} on the survey. Students and volunteers never see the costs.": "{count} de {most} na pesquisa. Alunos e voluntários nunca veem os custos.",
  "site/src/obstacles_screen.Say.take_it_off: Take it off": "Tirar",
  "site/src/obstacles_screen.Say.take_off: Take {name} off the survey": "Tirar “{name}” da pesquisa",
  "site/src/obstacles_screen.Say.take_off_detail: Anyone who has ticked it still won't count as able to return. If the school has already solved it, set its costs to zero instead.": "Quem marcou este obstáculo continua sem poder voltar. Se a escola já o resolveu, informe custos zero em vez de tirá-lo.",
  "site/src/obstacles_screen.Say.taken_off: Taken off the survey": "Tirados da pesquisa",
  "site/src/obstacles_screen.Say.title: Obstacles": "Obstáculos",
  "site/src/other_budgets.Say.changes: Changes": "Mudanças",
  "site/src/other_budgets.Say.cost: Spend": "Gasto",
  "site/src/other_budgets.Say.current: Your plan": "Seu plano",
  "site/src/other_budgets.Say.introduction: Each row is the cheapest way to free more students than the row before it.": "Cada linha é o jeito mais barato de trazer de volta mais alunos que a anterior.",
  "site/src/other_budgets.Say.no_change: No change": "Nenhuma mudança",
  "site/src/other_budgets.Say.title: What other budgets would do": "O que outros orçamentos fariam",
  "site/src/parts.Say.cancel: Cancel": "Cancelar",
  "site/src/parts.Say.no_phone: No phone number": "Sem telefone",
  "site/src/parts.Say.save: Save": "Salvar",
  "site/src/people_screen.Say.actions: Actions": "Ações",
  "site/src/people_screen.Say.director_hint: A director can read every reply, and can demote or disable any other director, including you.": "Quem é da direção pode ler todas as respostas e rebaixar ou desativar qualquer outra pessoa da direção, inclusive você.",
  "site/src/people_screen.Say.disabled: Disabled": "Desativada",
  "site/src/people_screen.Say.email: Email": "E-mail",
  "site/src/people_screen.Say.enable: Enable": "Reativar",
  "site/src/people_screen.Say.give_role: {role, select, student {Make a student} volunteer {Make a volunteer} other {Make a director}}": "{role, select, student {Tornar aluno} volunteer {Tornar voluntário} other {Incluir na direção}}",
  "site/src/people_screen.Say.introduction: Students create their own accounts. Invite your volunteers here.": "Os alunos criam a própria conta. Convide aqui os seus voluntários.",
  "site/src/people_screen.Say.invite: Invite": "Convidar",
  "site/src/people_screen.Say.invite_someone: Invite someone": "Convidar alguém",
  "site/src/people_screen.Say.invited: Invited": "Convite enviado",
  "site/src/people_screen.Say.manage: Manage {email}": "Gerenciar {email}",
  "site/src/people_screen.Say.name: Name": "Nome",
  "site/src/people_screen.Say.role: Role": "Função",
  "site/src/people_screen.Say.role_name: {role, select, student {Student} volunteer {Volunteer} other {Director}}": "{role, select, student {Aluno} volunteer {Voluntário} other {Direção}}",
  "site/src/people_screen.Say.their_email: Their email": "E-mail da pessoa",
  "site/src/people_screen.Say.their_name: Their name": "Nome da pessoa",
  "site/src/people_screen.Say.their_role: Their role": "Função da pessoa",
  "site/src/people_screen.Say.title: Accounts": "Contas",
  "site/src/people_screen.Say.withdraw: Withdraw the invitation": "Cancelar o convite",
  "site/src/plan_screen.Say.budget: Budget in reais": "Orçamento em reais",
  "site/src/plan_screen.Say.no_replies: The plan appears with the first reply": "O plano aparece com a primeira resposta",
  "site/src/plan_screen.Say.not_asked_all: {count, plural, one {# student} other {# students}} replied before an obstacle was added, so the count may be too hopeful.": "{count, plural, one {# aluno respondeu} other {# alunos responderam}} antes da inclusão de um obstáculo, então a contagem pode estar otimista.",
  "site/src/plan_screen.Say.rule: A student counts only when every obstacle they ticked is removed.": "Um aluno só conta quando todos os obstáculos que marcou são resolvidos.",
  "site/src/plan_screen.Say.set_budget: Set budget": "Aplicar",
  "site/src/plan_screen.Say.share: Students can also reply by themselves, if you send them this site's address.": "Os alunos também podem responder sozinhos, se você mandar o endereço deste site.",
  "site/src/plan_screen.Say.step_obstacles: List the obstacles, and what it would cost to remove each": "Liste os obstáculos e quanto custaria resolver cada um",
  "site/src/plan_screen.Say.step_students: Add your former students": "Inclua os seus ex-alunos",
  "site/src/plan_screen.Say.step_volunteers: Invite volunteers to call them": "Convide voluntários para ligar para eles",
  "site/src/plan_screen.Say.title: The plan": "O plano",
  "site/src/plan_screen.Say.unpriced: These have no cost yet, so no plan removes them: {names}.": "Falta informar o custo, então nenhum plano resolve: {names}.",
  "site/src/plan_screen.Say.waiting: {count, plural, one {# reply doesn't count yet, since its author hasn't been matched.} other {# replies don't count yet, since their authors haven't been matched.}}": "{count, plural, one {# resposta ainda não conta, porque falta vincular o cadastro.} other {# respostas ainda não contam, porque falta vincular os cadastros.}}",
  "site/src/price_words.Say.fixed: {amount} fixed": "{amount} de custo fixo",
  "site/src/price_words.Say.groups: {count, number} × {amount} {size, plural, one {per student} other {per group of #}}": "{count, number} × {amount} {size, plural, one {por aluno} other {por grupo de #}}",
  "site/src/price_words.Say.per_group: {amount} {size, plural, one {per student} other {for every # students}}": "{amount} {size, plural, one {por aluno} other {a cada # alunos}}",
  "site/src/reply_screen.Say.delete: Delete": "Apagar",
  "site/src/reply_screen.Say.delete_detail: The school's plans will no longer take you into account.": "Os planos da escola vão deixar de levar você em conta.",
  "site/src/reply_screen.Say.delete_question: Delete your reply?": "Apagar a sua resposta?",
  "site/src/reply_screen.Say.delete_reply: Delete my reply": "Apagar resposta",
  "site/src/reply_screen.Say.from_call: A volunteer recorded these answers during a call on {day}. Check them and save, and from then on only you can change them.": "Um voluntário anotou estas respostas numa ligação em {day}. Confira e salve, e daí em diante só você poderá mudá-las.",
  "site/src/reply_screen.Say.introduction: We'd like to see you in class again. Tell us what's in the way, and we'll look for the changes that help the most people.": "Queremos ver você na sala de aula de novo. Conte o que atrapalha, e vamos procurar as mudanças que ajudam mais gente.",
  "site/src/reply_screen.Say.legend: Tick everything that keeps you away, and not just the biggest thing.": "Marque tudo o que impede você de voltar, e não só o motivo principal.",
  "site/src/reply_screen.Say.privacy: Only you and the school's director can read what you enter here.": "Só você e a direção da escola podem ler o que você responder aqui.",
  "site/src/reply_screen.Say.save: Save my reply": "Salvar resposta",
  "site/src/reply_screen.Say.saved: Your reply has been saved.": "Sua resposta foi salva.",
  "site/src/reply_screen.Say.send: Send my reply": "Enviar minha resposta",
  "site/src/reply_screen.Say.thanks: Thank you! Your reply was saved on {day}. You can change it at any time.": "Agradecemos! Sua resposta foi salva em {day}. Você pode mudá-la quando quiser.",
  "site/src/reply_screen.Say.title: What would bring you back?": "O que faria você voltar?",
  "site/src/reply_screen.Say.waiting: It will count once the school has found you in its records.": "Ela passa a contar quando a escola encontrar você nos registros.",
  "site/src/reset_screens.Say.back: Back": "Voltar",
  "site/src/reset_screens.Say.choose: Choose a password": "Escolha uma senha",
  "site/src/reset_screens.Say.email: Email": "E-mail",
  "site/src/reset_screens.Say.forgot: Forgot your password?": "Esqueceu a senha?",
  "site/src/reset_screens.Say.is_set: Your password has been set.": "Sua senha foi definida.",
  "site/src/reset_screens.Say.new_link: Get a new link": "Pedir um novo link",
  "site/src/reset_screens.Say.password: Password": "Senha",
  "site/src/reset_screens.Say.send: Send a link": "Enviar um link",
  "site/src/reset_screens.Say.sent: If that address has an account, a link is on its way. We send at most one every ten minutes. If your invitation has expired, ask to be invited again.": "Se esse e-mail tiver uma conta, o link está a caminho. Enviamos no máximo um a cada dez minutos. Se o seu convite venceu, peça outro.",
  "site/src/reset_screens.Say.set: Set password": "Definir a senha",
  "site/src/reset_screens.Say.sign_in: Sign in with it": "Entrar com ela",
  "site/src/results_screen.Say.by_obstacle: By obstacle": "Por obstáculo",
  "site/src/results_screen.Say.by_student: By student": "Por aluno",
  "site/src/results_screen.Say.can_return: Could return": "Pode voltar",
  "site/src/results_screen.Say.in_plan: In the plan": "No plano",
  "site/src/results_screen.Say.introduction: Where the current plan leaves each student who has replied.": "Como fica, com o plano atual, cada aluno que respondeu.",
  "site/src/results_screen.Say.kept_away: Still kept away": "Ainda não pode",
  "site/src/results_screen.Say.no_obstacles: The survey has no obstacles yet.": "A pesquisa ainda não tem obstáculos.",
  "site/src/results_screen.Say.no_replies: No replies count yet.": "Nenhuma resposta conta ainda.",
  "site/src/results_screen.Say.obstacle: Obstacle": "Obstáculo",
  "site/src/results_screen.Say.only_obstacle: The only obstacle for": "Único obstáculo de",
  "site/src/results_screen.Say.phone: Phone": "Telefone",
  "site/src/results_screen.Say.remaining: Still in the way": "O que ainda impede",
  "site/src/results_screen.Say.ticked: Ticked by": "Marcado por",
  "site/src/results_screen.Say.title: Replies": "Respostas",
  "site/src/results_screen.Say.under_plan: Under the plan": "Com o plano",
  "site/src/sign_in.Say.as_visitor: Continue as a visitor": "Continuar como visitante",
  "site/src/sign_in.Say.back: Back": "Voltar",
  "site/src/sign_in.Say.code: Code": "Código",
  "site/src/sign_in.Say.code_sent: We've emailed you a code.": "Enviamos um código para o seu e-mail.",
  "site/src/sign_in.Say.create: Create an account": "Criar uma conta",
  "site/src/sign_in.Say.email: Email": "E-mail",
  "site/src/sign_in.Say.first_time: First time here?": "Primeira vez aqui?",
  "site/src/sign_in.Say.join: Join": "Cadastrar",
  "site/src/sign_in.Say.phone_hint: This helps the school find you in its records.": "Ajuda a escola a encontrar você nos registros.",
  "site/src/sign_in.Say.returning: Already have an account?": "Já tem conta?",
  "site/src/sign_in.Say.session_ended: Your session has ended.": "Sua sessão terminou.",
  "site/src/sign_in.Say.sign_in: Sign in": "Entrar",
  "site/src/sign_in.Say.uncertain: Your account may have been created. If you can't sign in, try again.": "Sua conta pode ter sido criada. Se não conseguir entrar, tente de novo.",
  "site/src/status_badge.Say.declined: Declined": "Recusou",
  "site/src/status_badge.Say.link_sent: Link sent": "Link enviado",
  "site/src/status_badge.Say.not_called: Not called yet": "Falta ligar",
  "site/src/status_badge.Say.on_a_call: On a call": "Em ligação",
  "site/src/status_badge.Say.replied_by_phone: Replied by phone": "Respondeu por telefone",
  "site/src/status_badge.Say.replied_online: Replied online": "Respondeu pelo site",
  "site/src/status_badge.Say.try_again: Try again": "Tentar de novo",
  "site/src/student_forms.Say.add: Add students": "Incluir alunos",
  "site/src/student_forms.Say.added: {count, plural, one {# student was added.} other {# students were added.}}": "{count, plural, =0 {Nenhum aluno foi incluído.} one {# aluno foi incluído.} other {# alunos foram incluídos.}}",
  "site/src/student_forms.Say.correct: Name and phone": "Nome e telefone",
  "site/src/student_forms.Say.email: Their email": "E-mail da pessoa",
  "site/src/student_forms.Say.email_hint: Read the address back to them. Whoever gets the link can see and change this student's answers.": "Leia o endereço de volta para conferir. Quem receber o link poderá ver e mudar as respostas deste aluno.",
  "site/src/student_forms.Say.lines: Names and phone numbers": "Nomes e telefones",
  "site/src/student_forms.Say.lines_hint: Put each student on a line, with the name first. You can paste two columns from a spreadsheet.": "Um aluno por linha, com o nome primeiro. Você pode colar duas colunas de uma planilha.",
  "site/src/student_forms.Say.link: Email them a link": "Mandar link por e-mail",
  "site/src/student_forms.Say.send: Send": "Enviar",
  "site/src/student_forms.Say.sent: The link is on its way.": "O link está a caminho.",
  "site/src/student_forms.Say.skipped: {count, plural, =0 {} one {# was already on the list.} other {# were already on the list.}}": "{count, plural, =0 {} one {# já estava na lista.} other {# já estavam na lista.}}",
  "site/src/student_screen.Say.all_students: All students": "Todos os alunos",
  "site/src/student_screen.Say.correct: Edit name or phone": "Editar nome ou telefone",
  "site/src/student_screen.Say.has_deleted: This student has deleted their reply, and was told that the school's plans would no longer take them into account. Nothing can be recorded or noted for them unless they reply again, or the director undoes the match.": "Esta pessoa apagou a própria resposta e foi avisada de que os planos da escola não a levariam mais em conta. Nada pode ser anotado para ela, a menos que responda de novo ou que a direção desfaça o vínculo.",
  "site/src/student_screen.Say.matched: Matched to the account of {name}.": "Vinculado à conta de {name}.",
  "site/src/student_screen.Say.remove: Remove": "Remover",
  "site/src/student_screen.Say.remove_detail: They'll no longer count in any plan, and what was recorded in calls is deleted. A reply that they entered themselves stays theirs, and waits to be matched again.": "A pessoa deixa de contar nos planos, e o que foi anotado nas ligações é apagado. Uma resposta dada por ela mesma continua sendo dela e volta a esperar vínculo.",
  "site/src/student_screen.Say.remove_from_list: Remove from the list": "Remover da lista",
  "site/src/student_screen.Say.remove_question: Remove {name} from the list?": "Remover {name} da lista?",
  "site/src/student_screen.Say.replied_online: This student has replied online, so there's no need to call. Only they can change their reply.": "Esta pessoa respondeu pelo site, então não é preciso ligar. Só ela pode mudar a resposta.",
  "site/src/student_screen.Say.undo: Undo it": "Desfazer",
  "site/src/student_screen.Say.undo_deletion: That account's deletion will no longer apply to this student, who may then be called again.": "O fato de essa conta ter apagado a resposta deixa de valer para este aluno, que poderá voltar a receber ligações.",
  "site/src/student_screen.Say.undo_detail: That account's reply won't count until it's matched again.": "A resposta dessa conta não vai contar até ser vinculada de novo.",
  "site/src/student_screen.Say.undo_match: Undo the match": "Desfazer o vínculo",
  "site/src/students_screen.Say.add: Add students": "Incluir alunos",
  "site/src/students_screen.Say.nobody: Nobody is on the list yet. You can paste it from a spreadsheet.": "Ainda não há ninguém na lista. Você pode colá-la de uma planilha.",
  "site/src/students_screen.Say.progress: {replied} of {total} have replied.": "{replied} de {total} {replied, plural, =0 {responderam} one {respondeu} other {responderam}}.",
  "site/src/students_screen.Say.status: Status": "Situação",
  "site/src/students_screen.Say.title: Former students": "Ex-alunos",
  "site/src/suggestions.Say.behind: I've fallen too far behind": "Fiquei muito para trás na matéria",
  "site/src/suggestions.Say.behind_remedy: Offer catch-up lessons": "Oferecer aulas de reforço",
  "site/src/suggestions.Say.books: The cost of books and supplies": "O preço dos livros e do material",
  "site/src/suggestions.Say.books_remedy: Give out school kits": "Distribuir kits escolares",
  "site/src/suggestions.Say.children: Nobody to look after my children": "Não tenho com quem deixar meus filhos",
  "site/src/suggestions.Say.children_remedy: Open a children's room": "Abrir uma sala para as crianças",
  "site/src/suggestions.Say.fare: The bus fare": "O preço da passagem",
  "site/src/suggestions.Say.fare_remedy: Give out bus passes": "Dar vale-transporte",
  "site/src/suggestions.Say.heading: Common obstacles": "Obstáculos comuns",
  "site/src/suggestions.Say.meal: No time to eat before class": "Não dá tempo de comer antes da aula",
  "site/src/suggestions.Say.meal_remedy: Serve dinner at school": "Servir jantar na escola",
  "site/src/suggestions.Say.safety: The way home isn't safe": "A volta para casa é perigosa",
  "site/src/suggestions.Say.safety_remedy: Run a van home after class": "Oferecer uma van na saída",
  "site/src/suggestions.Say.start: Classes start before I leave work": "A aula começa antes de eu sair do trabalho",
  "site/src/suggestions.Say.start_remedy: Start classes later": "Começar as aulas mais tarde",
  "site/src/welcome.Say.duration: It takes about two minutes.": "Leva uns dois minutos.",
  "site/src/welcome.Say.introduction: The bus fare, the children, the starting time. Tell us what keeps you away from class, and we'll look for the changes that bring the most people back.": "A passagem, as crianças, o horário. Conte o que afasta você das aulas, e vamos procurar as mudanças que trazem mais gente de volta.",
  "site/src/welcome.Say.school: Night school · Recife": "Escola noturna · Recife",
  "site/src/welcome.Say.title: What would bring you back?": "O que faria você voltar?",
  "text: (what you haven't saved will be lost)": "(o que não foi salvo será perdido)",
  "text: A change made by the previous account may or may not have been saved.": "Uma alteração feita pela conta anterior pode ou não ter sido salva.",
  "text: A change wasn't kept, because its item has been closed, replaced or removed.": "Uma alteração não foi mantida, porque o item foi fechado, substituído ou removido.",
  "text: A password has to be 1 to 4,096 bytes.": "A senha precisa ter de 1 a 4.096 bytes.",
  "text: A service that this site needs isn't available. Please try again.": "Um serviço de que este site precisa está fora do ar. Tente de novo.",
  "text: Another entry has that name and this person's number. They'd be listed twice.": "Outro registro da lista já tem esse nome e o telefone desta pessoa. Ela ficaria na lista duas vezes.",
  "text: Another student's link was sent to that address.": "O link de outro aluno foi enviado para esse e-mail.",
  "text: Cancel": "Cancelar",
  "text: Choose one of the options.": "Escolha uma das opções.",
  "text: Dismiss": "Fechar",
  "text: Done": "Pronto",
  "text: Enter a few words, up to 80 characters.": "Escreva algumas palavras, com até 80 caracteres.",
  "text: Enter a name of up to 100 characters.": "Escreva um nome com até 100 caracteres.",
  "text: Enter a phone number, such as (81) 99876-5432.": "Escreva um telefone, como (81) 99876-5432.",
  "text: Enter a plain number such as 1.5, with at most 1 decimal place.": "Escreva um número simples, como 1,5, com no máximo 1 casa decimal.",
  "text: Enter a plain number such as {example}, with at most {count} decimal places.": "Escreva um número simples, como {example}, com no máximo {count} casas decimais.",
  "text: Enter a whole number from 1 to 1000.": "Escreva um número inteiro de 1 a 1000.",
  "text: Enter a whole number.": "Escreva um número inteiro.",
  "text: Enter an amount from zero to a billion.": "Escreva um valor de zero a um bilhão.",
  "text: It will keep trying.": "A página vai continuar tentando.",
  "text: Keep it to 300 characters.": "Use no máximo 300 caracteres.",
  "text: Keep mine": "Manter a minha versão",
  "text: Line {number} should have a name, and then a phone number.": "A linha {number} deve ter um nome e depois um telefone.",
  "text: No matches": "Nada encontrado",
  "text: Notifications": "Avisos",
  "text: OK": "OK",
  "text: One of those obstacles isn't on the survey.": "Um desses obstáculos não está na pesquisa.",
  "text: Only the director can do that.": "Só a direção pode fazer isso.",
  "text: Part of it may have been done, so please check.": "Uma parte pode ter sido feita, então confira.",
  "text: Part of this form may not have loaded. Continue anyway?": "Parte deste formulário pode não ter carregado. Continuar mesmo assim?",
  "text: Please sign in.": "Entre na sua conta.",
  "text: Reload": "Recarregar",
  "text: Sign in again first.": "Primeiro, entre de novo.",
  "text: Signing out. Please keep this page open while your changes are sent.": "Saindo. Deixe esta página aberta enquanto as suas alterações são enviadas.",
  "text: Some changes haven't been saved. Sign out anyway?": "Algumas alterações não foram salvas. Sair mesmo assim?",
  "text: Some of what you typed was missed while the form was busy. Please check the form before you send it.": "Parte do que você digitou se perdeu enquanto o formulário estava ocupado. Confira antes de enviar.",
  "text: Someone who looks like them has just appeared on the list. Please check, and try again.": "Alguém parecido acabou de aparecer na lista. Confira e tente de novo.",
  "text: Someone with that name and number is already on the list.": "Já existe alguém na lista com esse nome e telefone.",
  "text: Something wasn't saved, because you were being signed in or out. Please try again.": "Algo não foi salvo, porque você estava entrando ou saindo. Tente de novo.",
  "text: Something went wrong.": "Algo deu errado.",
  "text: Suggestions": "Sugestões",
  "text: That account has been disabled.": "Essa conta foi desativada.",
  "text: That account needs a code to sign in, and this page can't take one.": "Essa conta precisa de um código para entrar, e esta página não aceita códigos.",
  "text: That changed just as you pressed it, so nothing was done. Please check it and press again.": "Isso mudou bem na hora em que você apertou, então nada foi feito. Confira e aperte de novo.",
  "text: That code is wrong or has expired.": "Esse código está errado ou venceu.",
  "text: That could be two numbers. Write {whole} or {decimal}.": "Isso pode ser lido de dois jeitos. Escreva {whole} ou {decimal}.",
  "text: That didn't get through, and wasn't saved. Please try again.": "O envio falhou e nada foi salvo. Tente de novo.",
  "text: That didn't go through, because this has changed since you saw it. Please check it and try again.": "Não deu certo, porque isto mudou desde que você viu. Confira e tente de novo.",
  "text: That email address already has an account. If it's yours, sign in.": "Esse e-mail já tem uma conta. Se for sua, entre nela.",
  "text: That isn't a valid email address.": "Esse e-mail não é válido.",
  "text: That isn't a valid name or email address.": "Esse nome ou e-mail não é válido.",
  "text: That isn't your current password.": "Essa não é a sua senha atual.",
  "text: That isn't your password.": "Essa não é a sua senha.",
  "text: That match has already been undone.": "Esse vínculo já foi desfeito.",
  "text: That name or email address already has an account.": "Esse nome ou e-mail já tem uma conta.",
  "text: That name or email address already has an account. If it's yours, sign in.": "Esse nome ou e-mail já tem uma conta. Se for sua, entre nela.",
  "text: That password is too common.": "Essa senha é muito comum.",
  "text: That person is no longer waiting to be matched.": "Essa pessoa não está mais esperando para ser vinculada.",
  "text: That reply is gone, so there's nothing to clear.": "Essa resposta não existe mais, então não há o que apagar.",
  "text: That student already has an account.": "Esse aluno já tem uma conta.",
  "text: That student is no longer on the list.": "Esse aluno não está mais na lista.",
  "text: That was saved, but the server's reply was lost. Please reload the page.": "Foi salvo, mas a resposta do servidor se perdeu. Recarregue a página.",
  "text: That was saved, but this page couldn't be brought up to date. {reason}": "Foi salvo, mas não deu para atualizar esta página. {reason}",
  "text: That was saved, but this page is out of date. Please reload it.": "Foi salvo, mas esta página está desatualizada. Recarregue-a.",
  "text: That was the same as your earlier try, so it's been saved only once.": "Era igual à sua tentativa anterior, então foi salvo só uma vez.",
  "text: That wasn't saved, because the server can't be reached. Please try again.": "Não foi salvo, porque não há conexão com o servidor. Tente de novo.",
  "text: That wasn't saved, because this has changed since you opened it. Please check it and try again.": "Não foi salvo, porque isto mudou desde que você abriu. Confira e tente de novo.",
  "text: The change that this page was checking on was saved after all.": "A alteração que esta página estava conferindo foi salva, afinal.",
  "text: The form was busy, so it didn't take what you typed: “{text}”": "O formulário estava ocupado e não recebeu o que você digitou: “{text}”",
  "text: The form was busy, so your last press didn't count.": "O formulário estava ocupado, então o seu último toque não valeu.",
  "text: The password can't be the name that you sign in with.": "A senha não pode ser igual ao e-mail que você usa para entrar.",
  "text: The password is too long. It can be at most {count} bytes.": "A senha é muito longa. Ela pode ter no máximo {count} bytes.",
  "text: The password is too long. It can have at most {count} characters.": "A senha é muito longa. Ela pode ter no máximo {count} caracteres.",
  "text: The password is too short. It needs at least {count} characters.": "A senha é muito curta. Ela precisa de pelo menos {count} caracteres.",
  "text: The server can't be reached. Please try again.": "Não há conexão com o servidor. Tente de novo.",
  "text: The server didn't answer. Please try again.": "O servidor não respondeu. Tente de novo.",
  "text: The server isn't answering, so your change may not have been saved. This page will keep checking.": "O servidor não responde, então a sua alteração pode não ter sido salva. Esta página vai continuar conferindo.",
  "text: The server refused that.": "O servidor recusou o pedido.",
  "text: The server refused to sign you out, so you may still be signed in.": "O servidor recusou a saída, então a sua conta pode continuar aberta.",
  "text: The survey already has ten obstacles. Take one off first.": "A pesquisa já tem dez obstáculos. Tire um primeiro.",
  "text: The survey isn't open yet.": "A pesquisa ainda não abriu.",
  "text: There have been too many attempts. Try again later.": "Houve tentativas demais. Tente mais tarde.",
  "text: There have been too many tries. Please wait a while, and try again.": "Houve tentativas demais. Espere um pouco e tente de novo.",
  "text: There's already an obstacle with that name.": "Já existe um obstáculo com esse nome.",
  "text: There's no such obstacle.": "Esse obstáculo não existe.",
  "text: There's nobody to call right now. Thank you!": "Não há ninguém para ligar agora. Agradecemos!",
  "text: There's nothing at this address.": "Não há nada neste endereço.",
  "text: There's nothing here.": "Não há nada aqui.",
  "text: This browser is too old for this page, so parts of it may not work.": "Este navegador é antigo demais, e partes da página podem não funcionar.",
  "text: This changed to “{text}” while you were editing.": "Isto mudou para “{text}” enquanto você editava.",
  "text: This changed while you were editing.": "Isto mudou enquanto você editava.",
  "text: This form hasn't finished loading. Please try again.": "Este formulário ainda não terminou de carregar. Tente de novo.",
  "text: This is required.": "Preencha este campo.",
  "text: This isn't valid.": "Isto não é válido.",
  "text: This link has been used or has expired.": "Este link já foi usado ou venceu.",
  "text: This may or may not have been saved. Please check.": "Isto pode ou não ter sido salvo. Confira.",
  "text: This page changed as it loaded, so nothing was done. Please try again.": "Esta página mudou enquanto carregava, então nada foi feito. Tente de novo.",
  "text: This page changed before you could answer “{text}”": "Esta página mudou antes de você responder “{text}”",
  "text: This page couldn't be brought up to date. It will keep trying.": "Não deu para atualizar esta página. Ela vai continuar tentando.",
  "text: This page did not load fully.": "Esta página não carregou por completo.",
  "text: This page has changed, and your text may not have been saved. You had typed: “{text}”": "Esta página mudou, e o seu texto pode não ter sido salvo. Você tinha digitado: “{text}”",
  "text: This page is out of date. Please reload it.": "Esta página está desatualizada. Recarregue-a.",
  "text: This site can't send email yet.": "Este site ainda não consegue enviar e-mails.",
  "text: This site has no room to save that. Please try again later.": "Este site está sem espaço para salvar. Tente mais tarde.",
  "text: This student has already replied.": "Este aluno já respondeu.",
  "text: This student has deleted their reply, so that can't be changed.": "Este aluno apagou a própria resposta, então isso não pode ser alterado.",
  "text: This student has replied themselves, so that can't be changed.": "Este aluno respondeu por conta própria, então isso não pode ser alterado.",
  "text: Those details don't match an account.": "Esses dados não correspondem a nenhuma conta.",
  "text: Use theirs": "Usar a outra versão",
  "text: Waiting for the server. Please keep this page open.": "Esperando o servidor. Deixe esta página aberta.",
  "text: What you had typed here has been put back.": "O que você tinha digitado aqui foi recuperado.",
  "text: You don't have enough storage left for that.": "Você não tem espaço suficiente para isso.",
  "text: You don't have permission to do that.": "Você não tem permissão para fazer isso.",
  "text: You sign in with your organization's account, so you can't add another way to sign in.": "Você entra com a conta da sua organização, então não pode incluir outra forma de entrar.",
  "text: You're signed in now. Please try again.": "Agora você já entrou. Tente de novo.",
  "text: You're signed out on this device. Waiting for the server.": "Você saiu neste aparelho. Esperando o servidor.",
  "text: You've already been invited. To choose a password, open the link in your invitation. If that's lost or has expired, ask to be invited again.": "Você já recebeu um convite. Para escolher uma senha, abra o link dele. Se o link se perdeu ou venceu, peça outro.",
  "text: Your account has been created. Please sign in.": "Sua conta foi criada. Agora é só entrar.",
  "text: Your earlier try may have been saved, so this one wasn't sent. Please check, and try again if you still need to.": "Sua tentativa anterior pode ter sido salva, então esta não foi enviada. Confira e tente de novo, se precisar.",
  "text: Your earlier try was saved, so this one wasn't sent. Please check.": "Sua tentativa anterior foi salva, então esta não foi enviada. Confira.",
  "text: Your last change may not have been saved before you left. Please check.": "Sua última alteração pode não ter sido salva antes de você sair. Confira.",
  "text: Your last change wasn't saved before you left.": "Sua última alteração não foi salva antes de você sair.",
  "text: {reason} An earlier try may have been saved, so please check.": "{reason} Uma tentativa anterior pode ter sido salva, então confira."
}
