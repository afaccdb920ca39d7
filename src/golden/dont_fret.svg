<svg xmlns="http://www.w3.org/2000/svg" width="544" height="438" viewBox="0 0 544 438" font-family="Georgia, 'Times New Roman', serif" text-anchor="middle" fill="#24313f">
<title>Gran &amp; Co</title>
<rect width="544" height="438" fill="white"/>
<g id="title" font-size="26" font-weight="bold" font-style="normal">
<text x="272" y="58">Gran &amp; Co</text>
</g>
<g id="instructions" font-size="14" font-weight="normal" font-style="italic">
<text x="272" y="93">Drop each letter into an empty square directly below it.</text>
<text x="272" y="114">Dark squares separate words, which may run on to the next row.</text>
</g>
<g id="pools" font-family="Helvetica, Arial, sans-serif" font-size="21">
<rect x="154" y="141" width="36" height="70" rx="6" fill="#f6ecd6"/>
<text x="172" y="199">F</text>
<rect x="194" y="141" width="36" height="70" rx="6" fill="#f6ecd6"/>
<text x="212" y="169">O</text>
<text x="212" y="199">R</text>
<rect x="234" y="141" width="36" height="70" rx="6" fill="#f6ecd6"/>
<text x="252" y="169">E</text>
<text x="252" y="199">N</text>
<rect x="274" y="141" width="36" height="70" rx="6" fill="#f6ecd6"/>
<text x="292" y="199">T</text>
<rect x="314" y="141" width="36" height="70" rx="6" fill="#f6ecd6"/>
<text x="332" y="199">T</text>
<rect x="354" y="141" width="36" height="70" rx="6" fill="#f6ecd6"/>
</g>
<g id="grid" font-family="Helvetica, Arial, sans-serif" font-size="24" font-weight="bold">
<rect x="152" y="215" width="40" height="40" fill="white" stroke="#24313f"/>
<text x="172" y="244" fill="#a3402a">D</text>
<rect x="192" y="215" width="40" height="40" fill="white" stroke="#24313f"/>
<rect x="232" y="215" width="40" height="40" fill="white" stroke="#24313f"/>
<rect x="272" y="215" width="40" height="40" fill="#dfe4e9" stroke="#24313f"/>
<text x="292" y="244" fill="#24313f">&#39;</text>
<rect x="312" y="215" width="40" height="40" fill="white" stroke="#24313f"/>
<rect x="352" y="215" width="40" height="40" fill="#24313f" stroke="#24313f"/>
<rect x="152" y="255" width="40" height="40" fill="white" stroke="#24313f"/>
<rect x="192" y="255" width="40" height="40" fill="white" stroke="#24313f"/>
<rect x="232" y="255" width="40" height="40" fill="white" stroke="#24313f"/>
<rect x="272" y="255" width="40" height="40" fill="white" stroke="#24313f"/>
<rect x="312" y="255" width="40" height="40" fill="#dfe4e9" stroke="#24313f"/>
<text x="332" y="284" fill="#24313f">,</text>
<rect x="352" y="255" width="40" height="40" fill="#24313f" stroke="#24313f"/>
<rect x="152" y="295" width="40" height="40" fill="white" stroke="#24313f"/>
<text x="172" y="324" fill="#a3402a">Z</text>
<rect x="192" y="295" width="40" height="40" fill="white" stroke="#24313f"/>
<text x="212" y="324" fill="#a3402a">O</text>
<rect x="232" y="295" width="40" height="40" fill="white" stroke="#24313f"/>
<text x="252" y="324" fill="#a3402a">Ë</text>
<rect x="272" y="295" width="40" height="40" fill="#dfe4e9" stroke="#24313f"/>
<text x="292" y="324" fill="#24313f">!</text>
<rect x="312" y="295" width="40" height="40" fill="#24313f" stroke="#24313f"/>
<rect x="352" y="295" width="40" height="40" fill="#24313f" stroke="#24313f"/>
</g>
<rect x="152" y="215" width="240" height="120" fill="none" stroke="#24313f" stroke-width="3"/>
<line x1="32" y1="371" x2="512" y2="371" stroke="#24313f" stroke-dasharray="2 5"/>
<g transform="rotate(180 272 395)">
<g id="answer" font-size="14" font-weight="normal" font-style="normal">
<text x="272" y="399">Don&#39;t fret, Zoë!</text>
</g>
</g>
</svg>
