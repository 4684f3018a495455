<svg xmlns="http://www.w3.org/2000/svg" viewBox="0 0 32 32">
  <path d="M2 30 5 8l11 7 11-7 3 22M9 30l1-12 6-3 6 3 1 12" fill="none" stroke="#f2664b" stroke-width="2.5" stroke-linecap="round" stroke-linejoin="round"/>
  <ellipse cx="16" cy="13" rx="7" ry="6" fill="#f2664b"/>
  <g fill="#14232b" stroke="#fff" stroke-width="1.5"><circle cx="13" cy="6" r="2"/><circle cx="19" cy="6" r="2"/></g>
</svg>
