<pattern id="bricks" width="36" height="24" patternUnits="userSpaceOnUse">
  <rect width="36" height="24" fill="#8f3a24"/>
  <path d="M0 0h36M0 12h36M0 24h36M9 0v12M27 12v12" stroke="#4a1c12" stroke-width="2"/>
</pattern>
<pattern id="stones" width="48" height="24" patternUnits="userSpaceOnUse">
  <rect width="48" height="24" fill="#6b625a"/>
  <path d="M0 0h48M0 12h48M0 24h48M14 0v12M38 12v12" stroke="#38302b" stroke-width="2"/>
</pattern>
<pattern id="tiles" width="32" height="36" patternUnits="userSpaceOnUse">
  <rect width="32" height="36" fill="#b8261c"/>
  <path d="M0 0a16 18 0 0 0 32 0M-16 18a16 18 0 0 0 32 0a16 18 0 0 0 32 0" fill="none" stroke="#6e1216" stroke-width="2.5"/>
</pattern>
<pattern id="wallpaper-0" width="24" height="24" patternUnits="userSpaceOnUse">
  <path d="M6 0v24" stroke="#fffaf0" stroke-width="9" opacity=".14"/>
</pattern>
<pattern id="wallpaper-1" width="30" height="36" patternUnits="userSpaceOnUse">
  <path d="M8 2l5 7-5 7-5-7zM23 20l5 7-5 7-5-7z" fill="#fffaf0" opacity=".14"/>
</pattern>
<pattern id="wallpaper-2" width="28" height="28" patternUnits="userSpaceOnUse">
  <path d="M0 14L14 0l14 14-14 14z" fill="none" stroke="#fffaf0" stroke-width="2" opacity=".14"/>
</pattern>
<linearGradient id="beam" x2="0" y2="1">
  <stop offset="0" stop-color="#fff6cf"/><stop offset="1" stop-color="#ffd766" stop-opacity=".75"/>
</linearGradient>
<path id="star" d="M0-10l2.9 6.3 6.8.7-5 4.6 1.3 6.7L0 5l-6 3.3 1.3-6.7-5-4.6 6.8-.7z"/>
<g id="chimney" stroke="#24130d" stroke-width="3">
  <path d="M-20-128h14v20h-14zM6-122h14v14H6z" fill="#d9824a"/>
  <path d="M-26-98h52V0h-52z" fill="url(#bricks)"/><path d="M-32-110h64v13h-64z" fill="#f6e7c1"/>
</g>
<g id="pennant" stroke="#24130d" stroke-width="3">
  <path d="M0-62c22-12 34 12 72 2-26 22-46 8-72 26z" fill="#f0b838"/>
  <path d="M0 0v-66" stroke="#f6e7c1" stroke-width="4"/><circle cy="-69" r="6" fill="#f0b838"/>
</g>
<g id="round_window" stroke="#24130d" stroke-width="3">
  <circle r="33" fill="#f6e7c1"/><circle r="24" fill="#f0b838"/><path d="M-24 0h48M0-24v48"/>
</g>
<g id="chair_and_plate" stroke="#24130d" stroke-width="3">
  <ellipse cx="-22" cy="-3" rx="52" ry="8" fill="#c98f2a" stroke="none"/>
  <path d="M-51-62h7v52h-7zM-8-62h7v52h-7z" fill="#5a3320"/>
  <path d="M-55-66v-62a29 29 0 0 1 58 0v62h-8v-62a21 21 0 0 0-42 0v62z" fill="#9a5528"/>
  <path d="M-38-144v76M-26-149v81M-14-144v76" stroke="#5a3320" stroke-width="5"/>
  <path d="M-58-30h64v6h-64zM-62-60h10l-3 60h-8zM0-60h10l1 60H3z" fill="#9a5528"/>
  <path d="M-66-62h80v9h-80z" fill="#9a5528"/><path d="M-64-62c0-18 76-18 76 0z" fill="#b8261c"/>
  <ellipse cx="60" cy="-5" rx="38" ry="12" fill="#fffaf0"/>
  <ellipse cx="60" cy="-6" rx="25" ry="6.5" fill="none" stroke="#2f6fa0" stroke-width="2"/>
  <path d="M50-7h1M60-4h2M68-8h1M57-9h.5M26 8h1" stroke-width="4"/>
  <path d="M56-22c-12-14 12-20 0-36M68-24c-8-10 9-15 1-26" fill="none" stroke="#7d6f80"/>
</g>
<g id="door" stroke="#24130d" stroke-width="3">
  <path d="M-12-52h24V52h-24z" fill="#fbdc94"/><path d="M-17-60h34v9h-34z" fill="#d9a866"/>
  <path d="M12-51l20 9V60l-20-8z" fill="#d9a866"/><circle cx="26" cy="10" r="1.5"/>
</g>
<g id="secret_door" stroke="#24130d" stroke-width="3">
  <path d="M-23 44v-66a23 23 0 0 1 46 0v66z" fill="#f0b838"/>
  <path d="M-15 38v-60a15 15 0 0 1 30 0v60z" fill="#8a35a0"/>
</g>
<g id="hatch" stroke="#24130d" stroke-width="3">
  <path d="M-26-13h52v26h-52z" fill="#fbdc94"/><path d="M26-13l12-44 8 2-12 44z" fill="#d9a866"/>
</g>
<use id="secret_hatch" href="#secret_door" transform="rotate(90) scale(.9)"/>
<g id="vent" stroke="#24130d" stroke-width="3"><circle r="16"/><circle r="9" fill="#24130d"/></g>
<g id="puff" stroke="#3a3450" stroke-width="1.4">
  <path d="M-20 7a9 9 0 1 1 3-17 13 13 0 0 1 24-4 10 10 0 0 1 14 11 8 8 0 0 1-8 13 12 12 0 0 1-17 2 10 10 0 0 1-16-5z"/>
  <path d="M7-14c4 10-8 16-12 9-2-4 3-7 5-4M-4 12c-5-4-4-9-1-10" fill="none" opacity=".6"/>
</g>
