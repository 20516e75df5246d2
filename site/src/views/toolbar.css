.toolbar { display: flex; flex-wrap: wrap; align-items: center; gap: 0.4rem; padding: 0.25rem 0.5rem 0; }
p { margin: 0 0 0 auto; font-size: 0.8125rem; }
#spare { font-weight: 400; }
