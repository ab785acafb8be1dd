<svg xmlns="http://www.w3.org/2000/svg" viewBox="0 0 32 32"><path d="M11 5 22 16 11 27 0 16z" fill="#2f5fb3"/><path d="M21 5 32 16 21 27 10 16z" fill="#d9962b"/><path d="M16 10 22 16 16 22 10 16z" fill="#5b2a4e"/></svg>
