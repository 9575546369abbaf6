<svg xmlns="http://www.w3.org/2000/svg" viewBox="0 0 32 32">
  <circle cx="16" cy="16" r="15" fill="#306894"/>
  <path d="M5.4 5.4A15 15 0 0 0 26.6 26.6Z" fill="#d69a3e"/>
  <path d="M5.4 5.4L26.6 26.6" stroke="white" stroke-width="2.5"/>
</svg>
