.hint { margin: 0; min-height: 5.2rem; padding: 0.6rem 0.75rem; border-radius: 10px; background: #f3ecc8; line-height: 1.4 }
.hint.bad { background: #fbe0d6; color: #8a1c12 }
