.why { font: 1.3rem / 1.35 var(--font-heading) }
p { max-width: 44rem }
