<svg xmlns="http://www.w3.org/2000/svg" viewBox="0 0 32 32"><rect width="32" height="32" rx="7" fill="#1a1029"/><path d="M5 22 12 11 19 21 25 10" fill="none" stroke="#55e0d2" stroke-width="3.5" stroke-linecap="round" stroke-linejoin="round"/><circle cx="25" cy="10" r="4" fill="#f7c548"/></svg>
