input[inputmode] { width: 5.5rem; text-align: right }
select[aria-label] { width: 6rem }
h3 { font-size: 1.1rem }
