<svg xmlns="http://www.w3.org/2000/svg" width="1076" height="789" viewBox="0 0 1076 789" font-family="Arial, Helvetica, sans-serif">
<title>Site map</title>
<rect width="1076" height="789" fill="#fbfaf7"/>
<text x="48" y="56" font-size="26" font-weight="bold" fill="#1d2433" text-anchor="start">Site map</text>
<text x="48" y="80" font-size="13" font-weight="normal" fill="#5d6679" text-anchor="start">8 pages = 4 cards + 3 in 1 stack + 1 orphan</text><text x="48" y="98" font-size="13" font-weight="normal" fill="#5d6679" text-anchor="start">6 designs = 1 named + 5 unnamed</text>
<polyline points="538,158 538,186 286,186 286,214" fill="none" stroke="#aab1bf" stroke-width="1.5"/>
<polyline points="538,158 538,186 538,186 538,214" fill="none" stroke="#aab1bf" stroke-width="1.5"/>
<polyline points="538,158 538,186 790,186 790,214" fill="none" stroke="#aab1bf" stroke-width="1.5"/>
<polyline points="182,260 182,293 190,293" fill="none" stroke="#2b63b8" stroke-width="1.5"/>
<polyline points="434,240 434,273 442,273" fill="none" stroke="#667085" stroke-width="1.5"/>
<polyline points="686,240 686,273 694,273" fill="none" stroke="#667085" stroke-width="1.5"/>
<rect x="426" y="214" width="224" height="26" rx="6" fill="#eceef2" stroke="#eceef2" stroke-dasharray="none"/><text x="538" y="231" font-size="11" font-weight="normal" fill="#5d6679" text-anchor="middle">Also on the home page</text>
<rect x="678" y="214" width="224" height="26" rx="6" fill="#eceef2" stroke="#eceef2" stroke-dasharray="none"/><text x="790" y="231" font-size="11" font-weight="normal" fill="#5d6679" text-anchor="middle">Via the footer</text>

<g class="card"><title>/</title><rect x="426" y="112" width="224" height="46" rx="6" fill="#1d2433" stroke="#1d2433" stroke-dasharray="none"/><text x="438" y="132" font-size="13" font-weight="bold" fill="#ffffff" text-anchor="start">Kiln &amp; Co</text><text x="438" y="148" font-size="11" font-weight="normal" fill="#ffffff" text-anchor="start">/</text></g>
<g class="card"><title>/shop</title><rect x="174" y="214" width="224" height="46" rx="6" fill="#2b63b8" stroke="#2b63b8" stroke-dasharray="none"/><text x="186" y="234" font-size="13" font-weight="bold" fill="#ffffff" text-anchor="start">Shop</text><text x="186" y="250" font-size="11" font-weight="normal" fill="#ffffff" text-anchor="start">/shop</text></g>
<g class="stack"><title>/shop/mug
/shop/jug
/shop/pot</title><rect x="198" y="278" width="200" height="113" rx="6" fill="#e4edfa" stroke="#2b63b8" stroke-dasharray="none"/><rect x="194" y="274" width="200" height="113" rx="6" fill="#e4edfa" stroke="#2b63b8" stroke-dasharray="none"/><rect x="190" y="270" width="200" height="113" rx="6" fill="#e4edfa" stroke="#2b63b8" stroke-dasharray="none"/><rect x="353" y="276" width="31" height="19" rx="6" fill="#2b63b8" stroke="#2b63b8" stroke-dasharray="none"/><text x="368" y="290" font-size="13" font-weight="bold" fill="#ffffff" text-anchor="middle">×3</text><text x="202" y="290" font-size="13" font-weight="bold" fill="#1d2433" text-anchor="start">Shop pages</text><text x="202" y="306" font-size="11" font-weight="normal" fill="#5d6679" text-anchor="start">/shop/*</text><text x="202" y="322" font-size="11" font-weight="normal" fill="#1d2433" text-anchor="start">Mug</text><text x="202" y="337" font-size="11" font-weight="normal" fill="#1d2433" text-anchor="start">Jug</text><text x="202" y="352" font-size="11" font-weight="normal" fill="#1d2433" text-anchor="start">Pot</text><rect x="194" y="361" width="192" height="18" rx="6" fill="#fdf0b8" stroke="#fdf0b8" stroke-dasharray="none"/><text x="202" y="374" font-size="11" font-weight="normal" fill="#1d2433" text-anchor="start">Product</text></g>
<g class="card"><title>/sale</title><rect x="442" y="250" width="208" height="46" rx="6" fill="#ffffff" stroke="#667085" stroke-dasharray="none"/><text x="454" y="270" font-size="13" font-weight="bold" fill="#1d2433" text-anchor="start">Sale</text><text x="454" y="286" font-size="11" font-weight="normal" fill="#5d6679" text-anchor="start">/sale</text></g>
<g class="card"><title>/terms</title><rect x="694" y="250" width="208" height="61" rx="6" fill="#ffffff" stroke="#667085" stroke-dasharray="none"/><text x="706" y="270" font-size="13" font-weight="bold" fill="#1d2433" text-anchor="start">Terms</text><text x="706" y="286" font-size="11" font-weight="normal" fill="#5d6679" text-anchor="start">/terms</text><text x="706" y="302" font-size="11" font-weight="normal" fill="#1d2433" text-anchor="start">(via the footer)</text></g>
<rect x="32" y="447" width="1012" height="126" rx="6" fill="#fbf0ea" stroke="#f0d9cf" stroke-dasharray="none"/><text x="48" y="476" font-size="15" font-weight="bold" fill="#a4442a" text-anchor="start">1 orphan page</text><text x="48" y="495" font-size="13" font-weight="normal" fill="#5d6679" text-anchor="start">No chain of links leads here from the home page.</text><g class="orphan"><title>/old</title><rect x="48" y="511" width="224" height="46" rx="6" fill="#ffffff" stroke="#a4442a" stroke-dasharray="5 3"/><text x="60" y="531" font-size="13" font-weight="bold" fill="#1d2433" text-anchor="start">&lt;Offer&gt;</text><text x="60" y="547" font-size="11" font-weight="normal" fill="#5d6679" text-anchor="start">/old</text></g>
<text x="48" y="621" font-size="15" font-weight="bold" fill="#1d2433" text-anchor="start">Designs</text><text x="48" y="647" font-size="13" font-weight="normal" fill="#1d2433" text-anchor="start">Product: 3 pages</text><text x="48" y="695" font-size="15" font-weight="bold" fill="#1d2433" text-anchor="start">Repeated navigation</text><text x="48" y="721" font-size="13" font-weight="bold" fill="#1d2433" text-anchor="start">Main menu</text><text x="160" y="721" font-size="13" font-weight="normal" fill="#5d6679" text-anchor="start">on 8 pages</text><text x="300" y="721" font-size="13" font-weight="normal" fill="#1d2433" text-anchor="start">Kiln &amp; Co · Shop</text><text x="48" y="741" font-size="13" font-weight="bold" fill="#1d2433" text-anchor="start">Footer</text><text x="160" y="741" font-size="13" font-weight="normal" fill="#5d6679" text-anchor="start">on 8 pages</text><text x="300" y="741" font-size="13" font-weight="normal" fill="#1d2433" text-anchor="start">Terms</text></svg>
