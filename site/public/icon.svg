<svg xmlns="http://www.w3.org/2000/svg" viewBox="-52 -52 104 104" stroke="#3b2a26" stroke-width="6" stroke-linejoin="round">
  <path fill="#f4cf8f" d="M-37 46V-8C-50-16-46-28-40-32V-48L-20-38H20L40-48V-32C46-28 50-16 37-8V46Z"/>
  <path fill="#ffd93d" d="M-37 24q10-9 19-3t19 0t18 1t18 2V46H-37Z"/>
  <path stroke-linecap="round" stroke-width="11" d="M-15-10v2M15-10v2"/>
</svg>
