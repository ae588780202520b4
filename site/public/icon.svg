<svg xmlns="http://www.w3.org/2000/svg" viewBox="0 0 32 32">
  <rect width="32" height="32" rx="6" fill="#1c1815"/>
  <rect x="6" y="8" width="20" height="7" rx="1.5" fill="#4fae7b"/>
  <rect x="6" y="17" width="7" height="7" rx="1.5" fill="#cf4f3e"/>
  <rect x="15" y="17" width="11" height="7" rx="1.5" fill="#4fae7b"/>
</svg>
