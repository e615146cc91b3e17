.budget { display: grid; grid-template-columns: 10rem auto; gap: 0.5rem }
.budget button { align-self: start; margin-top: 1.875rem }
.caveats { display: grid; gap: 0.25rem; list-style: none }
.caveats a { color: inherit }

@media print {
  .budget { display: none }
}
