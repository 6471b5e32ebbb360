<radialGradient id="glow">
  <stop offset="0" stop-color="#ffd766" stop-opacity=".85"/><stop offset=".55" stop-color="#3fa08a" stop-opacity=".4"/>
  <stop offset="1" stop-color="#1d6a68" stop-opacity="0"/>
</radialGradient>
<linearGradient id="velvet" x2=".25" spreadMethod="reflect">
  <stop offset="0" stop-color="#6e1216"/><stop offset=".6" stop-color="#b8261c"/><stop offset="1" stop-color="#d8482c"/>
</linearGradient>
<linearGradient id="lamplight">
  <stop offset="0" stop-color="#fff0b8" stop-opacity=".5"/><stop offset=".4" stop-color="#fff0b8" stop-opacity=".16"/>
  <stop offset="1" stop-color="#fff0b8" stop-opacity=".02"/>
</linearGradient>
<g id="swag" stroke="#24130d" stroke-width="3">
  <path d="M-100 0v28Q0 104 100 28V0z" fill="#b8261c"/>
  <path d="M-92 6Q0 66 92 6M-70 0Q0 34 70 0" fill="none" stroke="#6e1216" stroke-width="5"/>
  <path d="M-100 30Q0 106 100 30" fill="none" stroke="#f0b838" stroke-width="12" stroke-dasharray="3 3" stroke-linecap="butt"/>
  <path d="M-100 26Q0 101 100 26" fill="none" stroke="#f0b838" stroke-width="4"/>
</g>
<g id="tassel" stroke="#24130d" stroke-width="2.5">
  <path d="M0 0v26" stroke="#f0b838" stroke-width="4"/><path d="M-5 34l-8 32q13 6 26 0L5 34z"/><circle cy="30" r="8"/><circle r="11"/>
  <path d="M-3 44l-2 20M3 44l2 20" stroke-width="1.2"/>
</g>
<g id="rosette" stroke="#24130d" stroke-width="3">
  <circle r="36" fill="#f0b838"/><circle r="27" fill="#12293d"/><use href="#star" transform="scale(2.2)" stroke="none"/>
</g>
<g id="spotlight" stroke="#24130d" stroke-width="3">
  <path d="M-52-15a15 15 0 0 0 0 30L0 25v-50z" fill="#c98f2a"/><path d="M-38-17v34M-26-20v40" stroke-width="2"/>
  <ellipse rx="9" ry="28" fill="#fff6cf"/>
</g>
<g id="pedestal" stroke="#24130d" stroke-width="3">
  <ellipse cy="-4" rx="170" ry="26" fill="#fff0b8" stroke="none"/>
  <path d="M-62-74L-78-8q78 24 156 0L62-74z" fill="#fffaf0"/>
  <path d="M-62-70l8 66 24-60L0 2l30-66 24 60 8-66z" fill="#b8261c"/>
  <path d="M-78-8q78 24 156 0" fill="none" stroke="#f0b838" stroke-width="7"/><ellipse cy="-74" rx="64" ry="13" fill="#f0b838"/>
</g>
<g id="toast_moon" stroke="#24130d" stroke-width="3" transform="rotate(10)">
  <circle r="96" fill="#ffd766" stroke="none" opacity=".12"/>
  <path d="M-50 58v-72c-28-16-12-50 20-48 16-6 44-6 60 0 32-2 48 32 20 48v72q-50 8-100 0z" fill="#8a4a1e"/>
  <path d="M-41 50v-69c-23-12-12-35 12-34 16-6 42-6 58 0 24-1 35 22 12 34v69q-41 6-82 0z" fill="#f7cf7a" stroke="none"/>
  <path d="M-28-12q9 9 18 0M10-12q9 9 18 0M-14 22q14 12 28 0M0-6l-5 16h8" fill="none"/>
  <path d="M-28 10h.1M28 10h.1" stroke="#e0804a" stroke-width="15" opacity=".7"/>
  <path d="M-24-38h.1M6-42h.1M30-34h.1M-26 38h.1M22 40h.1" stroke="#8a4a1e"/>
</g>
<g id="aerialist" fill="none" stroke="#3a3450">
  <path d="M-22 4L70-150M24-8L112-150" stroke="#f0b838" stroke-width="3"/>
  <path d="M-30 6L32-10" stroke="#24130d" stroke-width="11"/><path d="M-30 6L32-10" stroke="#f0b838" stroke-width="6"/>
  <g fill="#f1f4fb" stroke-width="2">
    <path d="M8-8c5-4 9 0 9 5 16 16 30 34 50 53l-10 10C38 42 24 20 9 1z"/>
    <path d="M132 84c22-8 40-18 54-28 10-20 18-38 34-54l12-8c-2 10-8 16-12 22-6 20-12 38-24 54-14 14-34 26-54 34z"/>
    <path d="M134 92c26 0 46 2 66 0 24-8 44-16 62-18l20-2c-8 6-14 9-22 10-20 8-36 18-58 24-22 8-46 10-68 8z"/>
    <path d="M68 30c4-20 30-24 38-10 14-4 24 10 34 2-2 18-22 24-34 20-8 10-22 10-30 6z"/>
    <path d="M66 62l6-20 12 4-2 20z"/><ellipse cx="76" cy="32" rx="15" ry="18"/>
    <path d="M54 58c8-6 20-4 30 0 12 10 24 20 50 22l2 32c-22 0-30-12-44-16-20-2-38-16-38-38z" fill="#b8261c"/>
    <path d="M-14-2c4-4 9-1 9 4C16 22 38 42 66 58c2 8-4 12-10 11C28 52 8 30-12 7z"/>
  </g>
  <path d="M63 29q3 3 7 0M65 41q4 3 9-1" stroke-width="2"/><circle cx="76" cy="36" r="3.5" fill="#f4a6b4" stroke="none"/>
  <path d="M84 16c-6 8-2 16 6 20M104 24c8 0 10 8 4 10" stroke-width="1.5"/>
  <g fill="#f1f4fb"><use href="#puff" transform="translate(130 80) rotate(80)"/><use href="#puff" transform="translate(130 112) rotate(110)"/></g>
  <g fill="#f0b838" stroke="none"><use href="#star" transform="translate(84 78) scale(.9)"/><use href="#star" transform="translate(104 88) scale(.6)"/><use href="#star" x="74" y="10"/></g>
</g>
