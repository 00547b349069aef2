<svg xmlns="http://www.w3.org/2000/svg" viewBox="0 0 32 32"><path d="M7 25C2 12 17 9 29 3 24 15 21 30 7 25Z" fill="#5f8f68"/><path d="M3 29 20 12" stroke="#8f4630" stroke-width="2" stroke-linecap="round"/></svg>
