<svg xmlns="http://www.w3.org/2000/svg" viewBox="-26 -26 52 52">
  <path d="M-24-14Q0-26 24-14V14Q0 26-24 14Z" fill="#c0833f"/>
  <path d="M-12-18.5V18.5M12-18.5V18.5" stroke="#33303a" stroke-width="5"/>
</svg>
