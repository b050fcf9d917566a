<svg xmlns="http://www.w3.org/2000/svg" viewBox="0 0 32 32"><path d="M10 22C-2 18 0 3 16 3s20 19 1 20q-4 6-10 7 3-4 3-8Z" fill="#fffefa" stroke="#2a211a" stroke-width="2.5" stroke-linejoin="round"/></svg>
