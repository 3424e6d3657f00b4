<svg xmlns="http://www.w3.org/2000/svg" viewBox="0 0 32 32"><rect width="32" height="32" rx="7" fill="#f6cd7c"/><path d="M5 32C5 24 10 22 7 16A6 6 0 0 1 16 9L30 9 18 13 29 18 16 17C13 21 14 26 12 32Z" fill="#24130d"/><circle cx="12.5" cy="12" r="1.5" fill="#f6cd7c"/></svg>
