<g id="stove" stroke="#24130d" stroke-width="2.5">
  <path d="M20-118h14v60H20zM-42-56h84v50h-84zM-38-6h8v6h-8zM30-6h8v6h-8z" fill="#41454e"/>
  <path d="M-47-62h94v7h-94z" fill="#8b909a"/><path d="M-34-47h32v32h-32zM6-47h28v13H6zM6-28h28v13H6z" fill="#2c2f36" stroke="#c9a24a"/>
  <path d="M-32-62c-4-26 34-26 30 0zM-4-70l10-10" fill="#d9824a"/><path d="M-27-78c0-16 20-16 20 0" fill="none"/>
</g>
<g id="bed" stroke="#24130d" stroke-width="2.5">
  <path d="M-48-40h96v24h-96z" fill="#fffaf0"/><ellipse cx="-32" cy="-45" rx="14" ry="8" fill="#fffaf0"/>
  <path d="M-18-46h66v34h-66z" fill="#b8261c"/><path d="M-2-45v32M15-45v32M32-45v32M-17-29h64" stroke="#f0b838"/>
  <path d="M-54-74h7V0h-7zM47-54h7V0h-7z" fill="#f0b838"/><circle cx="-50" cy="-78" r="6" fill="#f0b838"/><circle cx="50" cy="-58" r="6" fill="#f0b838"/>
</g>
<g id="bath" stroke="#24130d" stroke-width="2.5">
  <path d="M40-48v-34c0-14-20-14-20 0" fill="none" stroke="#f0b838" stroke-width="5"/>
  <path d="M-30-14l-8 14h10l8-12zM30-14l8 14H28l-8-12z" fill="#f0b838"/>
  <path d="M-48-46h96c0 26-10 36-30 36h-36c-20 0-30-10-30-36zM-53-52h106v8H-53z" fill="#fffaf0"/>
  <path d="M-28-53c-4-10 6-10 8-6 8-2 4-14 12-12l7 5-6 2c4 6 0 11 0 11z" fill="#f0b838"/>
</g>
<g id="rocking_horse" stroke="#24130d" stroke-width="2.5">
  <path d="M-46-16c22 20 70 20 92 0l2 6C24 6-24 6-48-10z" fill="#b8261c"/>
  <path d="M-28-52c-16-2-16 14-18 22 10-2 14-10 18-16z" fill="#5a3320"/>
  <path d="M-32-6l4-44c8-8 26-4 36-6l12-28 4 6 20 16-6 8-12-4-2 22 8 30-8 2-12-28h-26L-24-4z" fill="#fffaf0"/>
  <path d="M-14-55h18v12c-4 6-14 6-18 0z" fill="#b8261c"/><path d="M27-70h.1M6-56l12-26" stroke-width="4"/>
</g>
<g id="jars" stroke="#24130d" stroke-width="2.5">
  <path d="M-38-98h76V0h-76z" fill="#7a4526"/><path d="M-32-92h64v26h-64zM-32-61h64v26h-64z" fill="#3d2114"/>
  <path d="M-27-84h13v18h-13zM14-54h13v19H14z" fill="#f0b838"/><path d="M-7-87H7v21H-7zM-27-51h14v16h-14z" fill="#d2452c"/>
  <path d="M14-81h13v15H14zM-6-56H7v21H-6z" fill="#8fb55a"/><path d="M0-30v26M-6-17h.1M6-17h.1"/>
</g>
<g id="bookcase" stroke="#24130d" stroke-width="2.5">
  <path d="M-40-102h80V0h-80z" fill="#7a4526"/><path d="M-33-95h66V-8h-66z" fill="#3d2114"/>
  <path d="M-30-80h60M-30-21h48" stroke="#d2452c" stroke-width="24" stroke-dasharray="7 2 10 9" stroke-linecap="butt"/>
  <path d="M-30-50h60M-9-78h40M-9-19h40" stroke="#f0b838" stroke-width="20" stroke-dasharray="6 22" stroke-linecap="butt"/>
  <path d="M-22-51h52" stroke="#5fa396" stroke-width="22" stroke-dasharray="9 2 7 10" stroke-linecap="butt"/>
  <path d="M-36-66h72M-36-37h72" stroke="#7a4526" stroke-width="4"/>
</g>
<g id="barrels" stroke="#24130d" stroke-width="2.5" fill="#b97a3e">
  <circle cx="-24" cy="-23" r="23"/><circle cx="24" cy="-23" r="23"/><circle cy="-62" r="23"/>
  <g fill="#8a5228"><circle cx="-24" cy="-23" r="16"/><circle cx="24" cy="-23" r="16"/><circle cy="-62" r="16"/></g>
  <path d="M-24-18v6M24-18v6M0-57v6" stroke="#f0b838" stroke-width="5"/>
</g>
<g id="boiler" stroke="#24130d" stroke-width="2.5">
  <path d="M-6-120H6v36H-6zM26-56h20V0H36v-46H26z" fill="#d9824a"/><path d="M-30 0v-66c0-32 60-32 60 0V0z" fill="#59606b"/>
  <circle cy="-62" r="11" fill="#fffaf0"/><path d="M0-62l5-6"/><path d="M-17-36h34v26h-34z" fill="#f08a28"/><path d="M-8-36v26M0-36v26M8-36v26"/>
</g>
<g id="trunk" stroke="#24130d" stroke-width="2.5">
  <path d="M-44 0v-36c0-20 88-20 88 0V0z" fill="#7a4526"/><path d="M-30-47h8V0h-8zM22-47h8V0h-8z" fill="#f0b838"/>
  <path d="M-44-32h88"/><path d="M-5-36H5v12H-5z" fill="#f0b838"/><path d="M-18-72h36v21h-36zM-21-79h42v8h-42z" fill="#e9a5a0"/>
</g>
<g id="clock" stroke="#24130d" stroke-width="2.5">
  <path d="M-14-76h28v62h-28zM-20-16h40V0h-40zM-20-74v-26c6-20 34-20 40 0v26z" fill="#7a4526"/>
  <circle cy="-92" r="13" fill="#fffaf0"/><path d="M0-101v9h7"/><path d="M-8-68H8v46H-8z" fill="#3d2114"/>
  <path d="M0-66l2 32" stroke="#f0b838"/><circle cx="2" cy="-31" r="4" fill="#f0b838" stroke="none"/>
</g>
<g id="armchair" stroke="#24130d" stroke-width="2.5">
  <path d="M-28-8h7v8h-7zM21-8h7v8h-7z" fill="#5a3320"/><path d="M-28-30v-34c0-26 56-26 56 0v34z" fill="#d2452c"/>
  <path d="M-26-32h52v24h-52z" fill="#e8704a"/><path d="M-38-8v-32c0-12 16-12 16 0v32zM22-8v-32c0-12 16-12 16 0v32z" fill="#b8261c"/>
  <path d="M-10-64h.1M10-64h.1M0-52h.1" stroke="#f0b838" stroke-width="4"/>
</g>
<g id="dining_table" stroke="#24130d" stroke-width="2.5">
  <path d="M-38-30h7V0h-7zM31-30h7V0h-7z" fill="#7a4526"/><path d="M-46-50h92l3 26q-8 8-16 0-8 8-16 0-8 8-17 0-9 8-17 0-8 8-16 0-8 8-16 0z" fill="#fffaf0"/>
  <path d="M8-50c-10-26 32-26 22 0zM31-62l10-6M-30-60h14l-2 10h-10z" fill="#7fb2d6"/>
</g>
<g id="fern" stroke="#24130d" stroke-width="2.5">
  <path d="M0-32C-10-60-30-62-40-44c16-4 26 0 40 12C-14-70-14-86-28-90-2-92 0-60 0-32 0-70 8-92 26-94 14-80 12-60 0-32 14-62 34-62 42-46 26-50 12-44 0-32z" fill="#7fb34e"/>
  <path d="M-16-28h32L11 0h-22zM-19-35h38v8h-38z" fill="#d9824a"/>
</g>
<g id="piano" stroke="#24130d" stroke-width="2.5">
  <path d="M-46-78h92V0h-92zM-50-83h100v7H-50z" fill="#4a2414"/><path d="M-48-44h96v11h-96z" fill="#fffaf0"/>
  <path d="M-42-41h86" stroke-width="6" stroke-dasharray="4 3 4 8" stroke-linecap="butt"/><path d="M-14-70h28v21h-28z" fill="#f6e7c1"/>
</g>
<g id="telescope" stroke="#24130d" stroke-width="2.5">
  <path d="M0-52L-22 0M0-52L22 0M0-52V0" stroke-width="5"/><path d="M-38-42l46-30 7 12-49 25zM6-76l26-16 10 19-27 14z" fill="#f0b838"/>
</g>
<g id="washtub" stroke="#24130d" stroke-width="2.5">
  <path d="M4-36l12-44 26 7-10 37z" fill="#d9a866"/><path d="M18-66l16 4M16-57l16 4M14-48l16 4"/>
  <path d="M-36-36c-8-16 8-22 14-14 4-14 24-10 22 2 12-4 16 8 12 12z" fill="#fffaf0"/>
  <path d="M-42-38h84L34 0h-68z" fill="#9aa5ae"/><path d="M-39-26h78M-36-11h72"/>
</g>
<g id="lamp" stroke="#24130d" stroke-width="2.5">
  <path d="M-2-74h4v68h-4zM-14 0c0-10 28-10 28 0z" fill="#f0b838"/><path d="M-12-102h24l12 28q-6 7-12 0-6 7-12 0-6 7-12 0-6 7-12 0z" fill="#f7cf8a"/>
</g>
<g id="window" stroke="#24130d" stroke-width="2.5">
  <path d="M-24 32v-44a24 24 0 0 1 48 0v44z" fill="#12293d" stroke="#f6e7c1" stroke-width="4"/>
  <path d="M0-36v68M-24 0h48M-29 34h58" stroke="#f6e7c1" stroke-width="3"/><path d="M-11-14h.1M12 14h.1M10-20h.1" stroke="#f0b838" stroke-width="4"/>
</g>
<g id="picture" stroke="#24130d" stroke-width="2.5">
  <path d="M-14-20L0-34l14 14" fill="none" stroke-width="1.5"/><path d="M-28-20h56v44h-56z" fill="#f0b838"/><path d="M-21-13h42v30h-42z" fill="#a9cfdc"/>
  <path d="M-21 17V9l12-12L2 8l7-6 12 9v6z" fill="#3f7a5a" stroke-width="1.5"/>
</g>
