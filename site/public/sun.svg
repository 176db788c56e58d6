<svg xmlns="http://www.w3.org/2000/svg" viewBox="0 0 32 32"><rect width="32" height="32" rx="7" fill="#56aeb6"/><circle cx="16" cy="11" r="6" fill="#fffdf0"/><path d="M0 24q9-8 18-3t14-1v5a7 7 0 0 1-7 7H7a7 7 0 0 1-7-7z" fill="#f2c987"/></svg>
