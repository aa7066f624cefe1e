<svg xmlns="http://www.w3.org/2000/svg" viewBox="0 0 32 32">
  <rect width="32" height="32" rx="7" fill="#16122c"/>
  <path d="M4 28v-5h8v-5h8v-5h8v15z" fill="#9d91dc"/>
  <circle cx="11" cy="9" r="4" fill="#ffd98a"/>
</svg>
