<svg xmlns="http://www.w3.org/2000/svg" viewBox="0 0 32 32"><rect x="7" y="5" width="18" height="25" rx="4" fill="#dcebe6" stroke="#35584d" stroke-width="2"/><rect x="8" y="13" width="16" height="16" rx="3" fill="#e0be8a"/><rect x="6" y="1" width="20" height="5" rx="2" fill="#8d5f33"/><rect x="5" y="20" width="22" height="3" rx="1.5" fill="#d03a2c"/></svg>
