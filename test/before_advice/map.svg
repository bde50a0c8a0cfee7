<svg xmlns="http://www.w3.org/2000/svg" viewBox="-1350 -37230 51700 38580" font-family="sans-serif">
<rect x="-1350" y="-37230" width="51700" height="38580" fill="#d9d2c0"/>
<rect x="1000" y="-8000" width="8000" height="7000" fill="#fffdf7"/><rect x="24000" y="-21000" width="13000" height="10000" fill="#fffdf7"/><rect x="11000" y="-33000" width="9000" height="7000" fill="#fffdf7"/><rect x="9000" y="-5000" width="39000" height="2000" fill="#fffdf7"/><rect x="3000" y="-17500" width="21000" height="2500" fill="#fffdf7"/><rect x="37000" y="-18800" width="11000" height="1800" fill="#fffdf7"/><rect x="3000" y="-30000" width="45000" height="2000" fill="#fffdf7"/><rect x="3000" y="-30000" width="2000" height="22000" fill="#fffdf7"/><rect x="15500" y="-26000" width="1400" height="21000" fill="#fffdf7"/><rect x="27000" y="-11000" width="1200" height="6000" fill="#fffdf7"/><rect x="32000" y="-28000" width="1600" height="7000" fill="#fffdf7"/><rect x="46000" y="-30000" width="2000" height="27000" fill="#fffdf7"/><text transform="translate(4200 -4500) rotate(0)" y="188" font-size="564" text-anchor="middle" fill="#6f6857">Station Yard</text><text transform="translate(29200 -16000) rotate(0)" y="188" font-size="564" text-anchor="middle" fill="#6f6857">Market Square</text><text transform="translate(14600 -29500) rotate(0)" y="188" font-size="564" text-anchor="middle" fill="#6f6857">Tower Green</text><text transform="translate(24600 -4000) rotate(0)" y="188" font-size="564" text-anchor="middle" fill="#6f6857">Quay Road</text><text transform="translate(11400 -16250) rotate(0)" y="188" font-size="564" text-anchor="middle" fill="#6f6857">High Street</text><text transform="translate(41400 -17900) rotate(0)" y="188" font-size="564" text-anchor="middle" fill="#6f6857">Corn Street</text><text transform="translate(21000 -29000) rotate(0)" y="188" font-size="564" text-anchor="middle" fill="#6f6857">North Parade</text><text transform="translate(4000 -16800) rotate(-90)" y="188" font-size="564" text-anchor="middle" fill="#6f6857">West Walk</text><text transform="translate(16200 -13400) rotate(-90)" y="188" font-size="564" text-anchor="middle" fill="#6f6857">Bell Lane</text><text transform="translate(27600 -7400) rotate(-90)" y="188" font-size="564" text-anchor="middle" fill="#6f6857">Fish Alley</text><text transform="translate(32800 -23800) rotate(-90)" y="188" font-size="564" text-anchor="middle" fill="#6f6857">Chapel Hill</text><text transform="translate(47000 -13800) rotate(-90)" y="188" font-size="564" text-anchor="middle" fill="#6f6857">Mill Road</text><polyline points="5000,-4000 4000,-8000 4000,-29000 12000,-29000 15000,-30000 19000,-29000 47000,-29000 47000,-4000 16200,-4000 16200,-16200 24000,-16200 31000,-15000" fill="none" stroke="#555555" stroke-width="94" stroke-dasharray="282 282" stroke-linejoin="round"/><polyline points="47000,-4000 46030,-28030 33570,-28030 31000,-15000" fill="none" stroke="#ffb347" stroke-width="376" stroke-dasharray="none" stroke-linejoin="round"/><polyline points="5000,-4000 4970,-7970 4970,-28030 15000,-30000 46030,-28030 47000,-4000 46030,-28030 33570,-28030 31000,-15000" fill="none" stroke="#1560bd" stroke-width="94" stroke-dasharray="none" stroke-linejoin="round"/><polyline points="27000,-8000 28200,-8000" fill="none" stroke="#d11f1f" stroke-width="188" stroke-dasharray="none" stroke-linejoin="round"/><polyline points="42000,-17000 42000,-18800" fill="none" stroke="#d11f1f" stroke-width="188" stroke-dasharray="none" stroke-linejoin="round"/><circle cx="15000" cy="-30000" r="282" fill="#6b3fa0"/>
<text x="15000" y="-30470" font-size="752" text-anchor="middle" fill="#6b3fa0">Clock Tower</text><circle cx="47000" cy="-4000" r="282" fill="#6b3fa0"/>
<text x="47000" y="-4470" font-size="752" text-anchor="middle" fill="#6b3fa0">Old Pump</text><circle cx="5000" cy="-4000" r="282" fill="#17692f"/>
<text x="5000" y="-4470" font-size="752" text-anchor="middle" fill="#17692f">Start</text><circle cx="31000" cy="-15000" r="282" fill="#17692f"/>
<text x="31000" y="-15470" font-size="752" text-anchor="middle" fill="#17692f">Finish</text>
<text x="1000" y="-35726" font-size="1034">Little Dawdling</text>
<text x="1000" y="-34598" font-size="752">Measured at 139,184 cm, which is 5,816 cm short</text>
</svg>