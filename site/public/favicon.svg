<svg xmlns="http://www.w3.org/2000/svg" viewBox="0 0 32 32"><rect width="32" height="32" rx="7" fill="#241b33"/><path d="M13 3h6l8 22H5z" fill="#f3b45c" opacity=".45"/><ellipse cx="16" cy="25" rx="11" ry="3.5" fill="#f3b45c"/></svg>
