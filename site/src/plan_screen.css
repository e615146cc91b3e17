.budget { display: grid; grid-template-columns: 10rem auto; align-items: end; gap: 0.5rem }
.caveats { display: grid; gap: 0.25rem; list-style: none }
.caveats a { color: inherit }

@media print {
  .budget { display: none }
}
