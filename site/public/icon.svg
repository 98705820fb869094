<svg xmlns="http://www.w3.org/2000/svg" viewBox="0 0 32 32">
  <path fill="#0f8a7e" d="M0 0h10v10H0zM11 0h10v10H11zM0 11h10v10H0z"/>
  <path fill="#7c4ddb" d="M22 0h10v10H22zM11 11h10v10H11zM0 22h10v10H0z"/>
</svg>
