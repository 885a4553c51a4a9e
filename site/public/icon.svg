<svg xmlns="http://www.w3.org/2000/svg" viewBox="0 0 32 32"><path d="M16 1 31 16 16 31 1 16Z" fill="#ff7a1a"/><path d="M12 13a4 4 0 1 1 6 3.5c-1.5 1-2 1.5-2 3M16 22v2.5" fill="none" stroke="#1b1b1b" stroke-width="2.5"/></svg>
