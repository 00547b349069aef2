#question { outline: none; scroll-margin-top: 10rem }
.verdict { padding-top: 1rem; border-top: 1px solid var(--rule); font-weight: 600 }
