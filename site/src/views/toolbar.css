.toolbar { --gap: 0.35rem }
.example { display: grid; padding-block: 0.2rem; line-height: 1.3; text-align: start }
