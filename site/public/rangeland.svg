<svg xmlns="http://www.w3.org/2000/svg" viewBox="0 0 400 220">
  <circle cx="215" cy="122" r="78" fill="#efab4a"/>
  <path d="M0 220C70 196 130 168 210 172S330 150 400 140V220Z" fill="#cf7436"/>
  <path d="M50 220C120 196 190 190 260 192S350 186 400 180V220Z" fill="#a3431f"/>
  <g fill="#6b2c14" stroke="#6b2c14" stroke-linecap="round" stroke-linejoin="round">
    <path d="M318 191Q322 150 316 128L284 88M316 128L322 84M318 138L358 90" fill="none" stroke-width="5"/>
    <path d="M246 90Q256 72 284 72Q300 56 328 62Q352 58 366 72Q388 74 394 90Q320 98 246 90Z"/>
    <path d="M176 160Q178 146 188 142Q197 124 207 140Q212 148 220 150Q229 151 230 136Q230 127 238 128L247 132V136L238 137Q238 160 218 165Q196 171 176 160Z"/>
    <path d="M180 160L177 178L175 195M186 163L187 178L191 194M211 164L208 193M216 163L220 178L222 192" fill="none" stroke-width="3.5"/>
    <circle cx="268" cy="153" r="4"/>
    <path d="M265 159H271L274 180H262Z"/>
    <path d="M265 180L264 192M271 180L273 192M281 150L279 192M271 162L280 168" fill="none" stroke-width="2"/>
    <path d="M245 136Q250 166 264 166" fill="none"/>
  </g>
</svg>
