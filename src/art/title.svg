<linearGradient id="toasted" gradientUnits="userSpaceOnUse" x1="0" y1="-100" x2="0" y2="0">
  <stop offset="0" stop-color="#fffaf0"/><stop offset=".48" stop-color="#ffdf7a"/>
  <stop offset=".5" stop-color="#f0b838"/><stop offset="1" stop-color="#d9731e"/>
</linearGradient>
<path id="stem" d="M-22-102Q-10-104 0-96Q10-104 22-102V-92Q11-90 11-78V-58L18-50 11-42V-22Q11-10 22-8V2Q10 4 0-4Q-10 4-22 2V-8Q-11-10-11-22V-42L-18-50-11-58V-78Q-11-90-22-92z"/>
<g id="letter_t"><use href="#stem" x="46"/><path d="M0-102H92V-62L84-66Q82-87 66-87H26Q10-87 8-66L0-62z"/></g>
<g id="letter_h"><use href="#stem" x="22"/><use href="#stem" x="74"/><path d="M22-56h52v12H22z"/></g>
<g id="letter_e"><use href="#stem" x="22"/><path d="M22-96L40-102H82V-66L74-70Q72-88 56-88H22zM22-56H48Q54-56 56-68L62-66V-34L56-32Q54-44 48-44H22zM22-4L40 2H84V-34L76-30Q74-12 56-12H22z"/></g>
<path id="letter_o" fill-rule="evenodd" d="M46-104C74-104 84-84 85-58L92-50 85-42C84-16 74 4 46 4S8-16 7-42L0-50 7-58C8-84 18-104 46-104zM46-90C33-90 31-72 31-50S33-10 46-10 61-28 61-50 59-90 46-90z"/>
<g id="letter_r"><use href="#stem" x="22"/><path d="M22-96L40-102H54C94-102 94-54 62-50C77-48 83-40 83-24C83-10 88-8 94-14L97-6C87 8 60 8 60-18C60-38 56-44 44-44H22V-56H44C66-56 66-89 44-89H22z"/></g>
<g id="letter_m"><use href="#stem" x="22"/><use href="#stem" x="102"/><path d="M22-96L44-102 63-46 82-102 102-96 93-90 66 0H56L24-88z"/></g>
<path id="letter_a" fill-rule="evenodd" d="M34-104Q44-104 51-98Q58-104 68-104L64-92 86-20Q89-10 100-8V2Q88 4 77-4Q66 4 54 2V-8Q64-10 61-20L59-28H32L29-18Q28-10 38-8V2Q28 4 19-4Q10 4 0 2V-8Q12-10 15-20L38-92zM46-74L36-40H56z"/>
<g id="letter_k"><use href="#stem" x="22"/><path d="M30-56L58-82Q62-90 54-92V-102Q64-104 74-96Q84-104 94-102V-92Q82-90 74-80L56-62 82-20Q88-10 98-8V2Q86 4 76-4Q66 4 54 2V-8Q62-10 57-19L42-46 30-36z"/></g>
<path id="letter_s" d="M68-103H76V-66H67C62-84 52-91 40-91C24-91 22-72 38-66L54-60C90-46 86 4 42 4C30 4 22 0 16-4L10 3H3V-38H12C16-18 28-9 42-9C60-9 62-30 44-37L28-43C-6-56 0-104 38-104C48-104 56-101 62-96z"/>
<g id="flourish" stroke="#d99a22" stroke-width="4">
  <path d="M0 0C30-22 62 24 96 4c24-15 10-42-10-34-14 6-6 22 4 16M40 0c14 30 52 40 62 24 4-9-8-14-11-6" fill="none"/>
  <path d="M104-2c14-12 28-8 42 0-14 8-28 12-42 0zM24-8c2-14 12-22 26-22-2 14-12 20-26 22z" stroke="none"/><circle cx="158" cy="-2" r="3"/>
</g>
<g id="ribbon_end" stroke="#24130d" stroke-width="4">
  <path d="M-30-22H78L48 20 78 62H-30z" fill="#8c1a18"/><path d="M-30 62L0 40h-30z" fill="#3d0a0c"/>
  <path d="M0-12h56M-12 52h68" stroke="#f0b838" stroke-width="3"/>
</g>
