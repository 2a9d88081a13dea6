<svg xmlns="http://www.w3.org/2000/svg" viewBox="-50 -50 100 100">
  <circle r="48" fill="#cf3a2e"/>
  <circle r="32" fill="#ec6f5c"/>
  <path d="M-12-12h0M12-12h0M-12 12h0M12 12h0" stroke="#2b1810" stroke-width="15" stroke-linecap="round"/>
</svg>
