.question { display: grid; gap: 0.6rem; max-width: none }
h3 { margin-bottom: 0.25rem; outline: 0; font: 600 1.6rem / 1.2 var(--serif); letter-spacing: 0 }

.answer { display: flex; flex-wrap: wrap; gap: 0.5rem; margin-top: 0.4rem }
.answer .input { flex: 1 1 8rem; width: auto; max-width: 16rem }
.answer input { width: 100%; min-width: 0 }
.answer select { width: auto }

.shortcuts { display: flex; flex-wrap: wrap; align-items: center; gap: 0.4rem; font-size: 0.9em }
