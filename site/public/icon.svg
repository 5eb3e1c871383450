<svg xmlns="http://www.w3.org/2000/svg" viewBox="0 0 32 32"><rect width="32" height="32" rx="7" fill="#1f6f63"/><path d="M5 16h7v7h8V9h7" fill="none" stroke="#f7f2e8" stroke-width="3" stroke-linejoin="round" stroke-linecap="round"/></svg>
