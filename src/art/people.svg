<g id="body" stroke="#24130d" stroke-width="2">
  <path d="M-9-16h6v12h3v4h-9zM3-16h6v11l7 2v3H3z" fill="#24130d"/>
  <path d="M-10-58h19c6 12 6 28 9 44h-36c2-16 1-32 8-44z"/>
  <path d="M-8-53c-6 10-4 18 4 22l3-5" fill="none"/><path d="M5-44h.1M6-35h.1M7-26h.1" stroke="#fffaf0" stroke-width="3"/>
  <path d="M-13-60l-3 6 7-1 3 5 5-4 5 4 3-5 7 1-3-6z" fill="#fffaf0" stroke-width="1.5"/>
</g>
<g id="head" stroke="#24130d" stroke-width="2">
  <path d="M10-80l14-3c4 4-3 9-10 11 0 18-28 18-28-1 0-15 17-18 24-7z"/>
  <path d="M-13-66c-7-12 0-22 14-20-6 4-6 10-9 12-3 0-2 6-5 8z" fill="#4a2a1a" stroke-width="1.2"/>
  <path d="M2-77q3 3 6-1M5-65q3-2 6-1" fill="none" stroke-width="1.5"/><circle cx="1" cy="-69" r="3" fill="#e0604a" stroke="none" opacity=".55"/>
</g>
<g id="top_hat" stroke="#24130d" stroke-width="2"><path d="M-14-84l-5-20 20-5 5 20zM-21-81l33-9" fill="#2c2f36"/><path d="M-14-87l19-5" stroke="#d2452c" stroke-width="3"/></g>
<g id="nightcap" stroke="#24130d" stroke-width="2"><path d="M-15-78C-16-88-20-90-26-82c0-26 28-24 34-4z" fill="#fffaf0"/><circle cx="-27" cy="-79" r="4" fill="#d2452c"/></g>
<g id="plume" stroke="#24130d" stroke-width="2"><path d="M-4-86c-18-4-24-14-20-22 12-2 20 8 20 22zM-4-86c-6-12-4-22 4-25 6 8 2 18-4 25z" fill="#f4a6b4"/><path d="M-15-79l22-8" stroke="#f0b838" stroke-width="4"/></g>
<g id="bowler" stroke="#24130d" stroke-width="2"><path d="M-15-82c-6-20 20-25 22-6z" fill="#7a4526"/><path d="M-20-80l32-9" stroke-width="3"/></g>
<g id="cone" stroke="#24130d" stroke-width="2"><path d="M-14-81l3-27L7-87z" fill="#f0b838"/><circle cx="-11" cy="-108" r="3.5" fill="#d2452c"/><path d="M-7-89h.1M-7-97h.1" stroke="#d2452c" stroke-width="4"/></g>
<g id="bonnet" stroke="#24130d" stroke-width="2"><path d="M-17-72c-16-18 10-36 25-16z" fill="#bfe0ea"/><path d="M-17-72L8-88" stroke="#fffaf0" stroke-width="6" stroke-dasharray="0 5"/></g>
<g id="crown" stroke="#24130d" stroke-width="2"><path d="M-14-82l-6-16 9 6 2-11 7 9 6-9 2 16z" fill="#f0b838"/></g>
<g id="medallion" stroke="#24130d" stroke-width="3">
  <circle r="71" fill="none" stroke-width="20" stroke-dasharray="0 18.588"/>
  <circle r="71" fill="#f0b838" stroke="#f0b838" stroke-width="15" stroke-dasharray="0 18.588"/><circle r="64"/>
  <circle r="32" fill="none" stroke="#fffaf0" stroke-width="62" stroke-dasharray="8.378" stroke-linecap="butt" opacity=".16"/>
  <path d="M34-34c10-6 2-14 12-18M38-24c12-2 8-12 18-12" fill="none" stroke="#f1f4fb" stroke-width="2.5"/>
</g>
