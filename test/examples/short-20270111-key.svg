<svg xmlns='http://www.w3.org/2000/svg' width='424' height='560' viewBox='0 0 424 560' font-family='Helvetica, Arial, sans-serif' fill='#111'>
<title>Cross Sums: the key, No. 20270111, short ride, about 10 minutes</title>
<rect width='424' height='560' fill='#fff'/>
<text x='20' y='44' font-family='Georgia, serif' font-size='28' font-weight='bold'>Cross Sums: the key</text>
<text x='20' y='66' font-size='13'>No. 20270111, short ride, about 10 minutes</text>
<g transform='translate(20 78)' text-anchor='middle'>
<rect x='144' y='288' width='48' height='48' fill='#ffeeaa'/>
<rect x='192' y='288' width='48' height='48' fill='#ffeeaa'/>
<rect x='240' y='288' width='48' height='48' fill='#ffeeaa'/>
<rect x='288' y='288' width='48' height='48' fill='#ffeeaa'/>
<rect x='336' y='288' width='48' height='48' fill='#ffeeaa'/>
<rect x='288' y='144' width='48' height='48' fill='#ffeeaa'/>
<rect x='288' y='192' width='48' height='48' fill='#ffeeaa'/>
<rect x='288' y='240' width='48' height='48' fill='#ffeeaa'/>
<rect x='288' y='288' width='48' height='48' fill='#ffeeaa'/>
<rect x='288' y='336' width='48' height='48' fill='#ffeeaa'/>
<circle class='start' cx='312' cy='312' r='20' fill='#fff' stroke='#111' stroke-width='3'/>
<text class='digit' x='72' y='81' font-size='26'>7</text>
<text class='digit' x='120' y='81' font-size='26'>9</text>
<text class='digit' x='168' y='81' font-size='26'>5</text>
<text class='digit' x='216' y='81' font-size='26'>6</text>
<text class='digit' x='264' y='81' font-size='26'>8</text>
<text class='digit' x='72' y='129' font-size='26'>9</text>
<text class='digit' x='120' y='129' font-size='26'>8</text>
<text class='digit' x='168' y='129' font-size='26'>1</text>
<text class='digit' x='216' y='129' font-size='26'>7</text>
<text class='digit' x='264' y='129' font-size='26'>5</text>
<text class='digit' x='72' y='177' font-size='26'>1</text>
<text class='digit' x='120' y='177' font-size='26'>2</text>
<text class='digit' x='264' y='177' font-size='26'>7</text>
<text class='digit' x='312' y='177' font-size='26'>4</text>
<text class='digit' x='360' y='177' font-size='26'>9</text>
<text class='digit' x='72' y='225' font-size='26'>4</text>
<text class='digit' x='120' y='225' font-size='26'>7</text>
<text class='digit' x='168' y='225' font-size='26'>9</text>
<text class='digit' x='264' y='225' font-size='26'>1</text>
<text class='digit' x='312' y='225' font-size='26'>2</text>
<text class='digit' x='360' y='225' font-size='26'>3</text>
<text class='digit' x='72' y='273' font-size='26'>3</text>
<text class='digit' x='120' y='273' font-size='26'>4</text>
<text class='digit' x='168' y='273' font-size='26'>5</text>
<text class='digit' x='312' y='273' font-size='26'>1</text>
<text class='digit' x='360' y='273' font-size='26'>2</text>
<text class='digit' x='168' y='321' font-size='26'>8</text>
<text class='digit' x='216' y='321' font-size='26'>7</text>
<text class='digit' x='264' y='321' font-size='26'>9</text>
<text class='digit' x='312' y='321' font-size='26'>5</text>
<text class='digit' x='360' y='321' font-size='26'>6</text>
<text class='digit' x='168' y='369' font-size='26'>7</text>
<text class='digit' x='216' y='369' font-size='26'>2</text>
<text class='digit' x='264' y='369' font-size='26'>4</text>
<text class='digit' x='312' y='369' font-size='26'>3</text>
<text class='digit' x='360' y='369' font-size='26'>8</text>
<rect class='block' x='0' y='0' width='48' height='48' fill='#555'/>
<rect class='block' x='48' y='0' width='48' height='48' fill='#555'/>
<path d='M48 0v48h48z' fill='#ddd' stroke='#111' stroke-linejoin='round'/>
<text class='total' x='63' y='41' font-size='16' font-weight='bold'>24</text>
<rect class='block' x='96' y='0' width='48' height='48' fill='#555'/>
<path d='M96 0v48h48z' fill='#ddd' stroke='#111' stroke-linejoin='round'/>
<text class='total' x='111' y='41' font-size='16' font-weight='bold'>30</text>
<rect class='block' x='144' y='0' width='48' height='48' fill='#555'/>
<path d='M144 0v48h48z' fill='#ddd' stroke='#111' stroke-linejoin='round'/>
<text class='total' x='159' y='41' font-size='16' font-weight='bold'>6</text>
<rect class='block' x='192' y='0' width='48' height='48' fill='#555'/>
<path d='M192 0v48h48z' fill='#ddd' stroke='#111' stroke-linejoin='round'/>
<text class='total' x='207' y='41' font-size='16' font-weight='bold'>13</text>
<rect class='block' x='240' y='0' width='48' height='48' fill='#555'/>
<path d='M240 0v48h48z' fill='#ddd' stroke='#111' stroke-linejoin='round'/>
<text class='total' x='255' y='41' font-size='16' font-weight='bold'>21</text>
<rect class='block' x='288' y='0' width='48' height='48' fill='#555'/>
<rect class='block' x='336' y='0' width='48' height='48' fill='#555'/>
<rect class='block' x='0' y='48' width='48' height='48' fill='#555'/>
<path d='M0 48h48v48z' fill='#ddd' stroke='#111' stroke-linejoin='round'/>
<text class='total' x='33' y='68' font-size='16' font-weight='bold'>35</text>
<rect class='block' x='288' y='48' width='48' height='48' fill='#555'/>
<rect class='block' x='336' y='48' width='48' height='48' fill='#555'/>
<rect class='block' x='0' y='96' width='48' height='48' fill='#555'/>
<path d='M0 96h48v48z' fill='#ddd' stroke='#111' stroke-linejoin='round'/>
<text class='total' x='33' y='116' font-size='16' font-weight='bold'>30</text>
<rect class='block' x='288' y='96' width='48' height='48' fill='#555'/>
<path d='M288 96v48h48z' fill='#ddd' stroke='#111' stroke-linejoin='round'/>
<text class='total' x='303' y='137' font-size='16' font-weight='bold'>15</text>
<rect class='block' x='336' y='96' width='48' height='48' fill='#555'/>
<path d='M336 96v48h48z' fill='#ddd' stroke='#111' stroke-linejoin='round'/>
<text class='total' x='351' y='137' font-size='16' font-weight='bold'>28</text>
<rect class='block' x='0' y='144' width='48' height='48' fill='#555'/>
<path d='M0 144h48v48z' fill='#ddd' stroke='#111' stroke-linejoin='round'/>
<text class='total' x='33' y='164' font-size='16' font-weight='bold'>3</text>
<rect class='block' x='144' y='144' width='48' height='48' fill='#555'/>
<path d='M144 144v48h48z' fill='#ddd' stroke='#111' stroke-linejoin='round'/>
<text class='total' x='159' y='185' font-size='16' font-weight='bold'>29</text>
<rect class='block' x='192' y='144' width='48' height='48' fill='#555'/>
<path d='M192 144h48v48z' fill='#ddd' stroke='#111' stroke-linejoin='round'/>
<text class='total' x='225' y='164' font-size='16' font-weight='bold'>20</text>
<rect class='block' x='0' y='192' width='48' height='48' fill='#555'/>
<path d='M0 192h48v48z' fill='#ddd' stroke='#111' stroke-linejoin='round'/>
<text class='total' x='33' y='212' font-size='16' font-weight='bold'>20</text>
<rect class='block' x='192' y='192' width='48' height='48' fill='#555'/>
<path d='M192 192h48v48z' fill='#ddd' stroke='#111' stroke-linejoin='round'/>
<text class='total' x='225' y='212' font-size='16' font-weight='bold'>6</text>
<rect class='block' x='0' y='240' width='48' height='48' fill='#555'/>
<path d='M0 240h48v48z' fill='#ddd' stroke='#111' stroke-linejoin='round'/>
<text class='total' x='33' y='260' font-size='16' font-weight='bold'>12</text>
<rect class='block' x='192' y='240' width='48' height='48' fill='#555'/>
<path d='M192 240v48h48z' fill='#ddd' stroke='#111' stroke-linejoin='round'/>
<text class='total' x='207' y='281' font-size='16' font-weight='bold'>9</text>
<rect class='block' x='240' y='240' width='48' height='48' fill='#555'/>
<path d='M240 240h48v48z' fill='#ddd' stroke='#111' stroke-linejoin='round'/>
<text class='total' x='273' y='260' font-size='16' font-weight='bold'>3</text>
<path d='M240 240v48h48z' fill='#ddd' stroke='#111' stroke-linejoin='round'/>
<text class='total' x='255' y='281' font-size='16' font-weight='bold'>13</text>
<rect class='block' x='0' y='288' width='48' height='48' fill='#555'/>
<rect class='block' x='48' y='288' width='48' height='48' fill='#555'/>
<rect class='block' x='96' y='288' width='48' height='48' fill='#555'/>
<path d='M96 288h48v48z' fill='#ddd' stroke='#111' stroke-linejoin='round'/>
<text class='total' x='129' y='308' font-size='16' font-weight='bold'>35</text>
<rect class='block' x='0' y='336' width='48' height='48' fill='#555'/>
<rect class='block' x='48' y='336' width='48' height='48' fill='#555'/>
<rect class='block' x='96' y='336' width='48' height='48' fill='#555'/>
<path d='M96 336h48v48z' fill='#ddd' stroke='#111' stroke-linejoin='round'/>
<text class='total' x='129' y='356' font-size='16' font-weight='bold'>24</text>
<path d='M48 0V384M0 48H384M96 0V384M0 96H384M144 0V384M0 144H384M192 0V384M0 192H384M240 0V384M0 240H384M288 0V384M0 288H384M336 0V384M0 336H384' stroke='#111'/>
<rect width='384' height='384' fill='none' stroke='#111' stroke-width='3'/>
</g>
<text x='20' y='486' font-size='13'>A good place to start is the circled cell.</text>
<text x='20' y='504' font-size='13'>35 across in 5 cells must be 5 + 6 + 7 + 8 + 9.</text>
<text x='20' y='522' font-size='13'>15 down in 5 cells must be 1 + 2 + 3 + 4 + 5.</text>
<text x='20' y='540' font-size='13'>They share only the 5, so it goes where they cross.</text>
</svg>
