<svg xmlns='http://www.w3.org/2000/svg' width='424' height='770' viewBox='0 0 424 770' font-family='Helvetica, Arial, sans-serif' fill='#111'>
<title>Cross Sums, No. 20270111, gentle, short ride, about 10 minutes</title>
<rect width='424' height='770' fill='#fff'/>
<text x='20' y='44' font-family='Georgia, serif' font-size='28' font-weight='bold'>Cross Sums</text>
<text x='20' y='66' font-size='13'>No. 20270111, gentle, short ride, about 10 minutes</text>
<g transform='translate(20 78)' text-anchor='middle'>
<rect class='block' x='0' y='0' width='48' height='48' fill='#555'/>
<rect class='block' x='48' y='0' width='48' height='48' fill='#555'/>
<path d='M48 0v48h48z' fill='#ddd' stroke='#111' stroke-linejoin='round'/>
<text class='total' x='63' y='41' font-size='16' font-weight='bold'>3</text>
<rect class='block' x='96' y='0' width='48' height='48' fill='#555'/>
<path d='M96 0v48h48z' fill='#ddd' stroke='#111' stroke-linejoin='round'/>
<text class='total' x='111' y='41' font-size='16' font-weight='bold'>13</text>
<rect class='block' x='144' y='0' width='48' height='48' fill='#555'/>
<path d='M144 0v48h48z' fill='#ddd' stroke='#111' stroke-linejoin='round'/>
<text class='total' x='159' y='41' font-size='16' font-weight='bold'>34</text>
<rect class='block' x='192' y='0' width='48' height='48' fill='#555'/>
<path d='M192 0v48h48z' fill='#ddd' stroke='#111' stroke-linejoin='round'/>
<text class='total' x='207' y='41' font-size='16' font-weight='bold'>15</text>
<rect class='block' x='240' y='0' width='48' height='48' fill='#555'/>
<rect class='block' x='288' y='0' width='48' height='48' fill='#555'/>
<rect class='block' x='336' y='0' width='48' height='48' fill='#555'/>
<rect class='block' x='0' y='48' width='48' height='48' fill='#555'/>
<path d='M0 48h48v48z' fill='#ddd' stroke='#111' stroke-linejoin='round'/>
<text class='total' x='33' y='68' font-size='16' font-weight='bold'>26</text>
<rect class='block' x='240' y='48' width='48' height='48' fill='#555'/>
<rect class='block' x='288' y='48' width='48' height='48' fill='#555'/>
<path d='M288 48v48h48z' fill='#ddd' stroke='#111' stroke-linejoin='round'/>
<text class='total' x='303' y='89' font-size='16' font-weight='bold'>19</text>
<rect class='block' x='336' y='48' width='48' height='48' fill='#555'/>
<path d='M336 48v48h48z' fill='#ddd' stroke='#111' stroke-linejoin='round'/>
<text class='total' x='351' y='89' font-size='16' font-weight='bold'>15</text>
<rect class='block' x='0' y='96' width='48' height='48' fill='#555'/>
<path d='M0 96h48v48z' fill='#ddd' stroke='#111' stroke-linejoin='round'/>
<text class='total' x='33' y='116' font-size='16' font-weight='bold'>13</text>
<rect class='block' x='240' y='96' width='48' height='48' fill='#555'/>
<path d='M240 96h48v48z' fill='#ddd' stroke='#111' stroke-linejoin='round'/>
<text class='total' x='273' y='116' font-size='16' font-weight='bold'>17</text>
<path d='M240 96v48h48z' fill='#ddd' stroke='#111' stroke-linejoin='round'/>
<text class='total' x='255' y='137' font-size='16' font-weight='bold'>15</text>
<rect class='block' x='0' y='144' width='48' height='48' fill='#555'/>
<rect class='block' x='48' y='144' width='48' height='48' fill='#555'/>
<rect class='block' x='96' y='144' width='48' height='48' fill='#555'/>
<path d='M96 144h48v48z' fill='#ddd' stroke='#111' stroke-linejoin='round'/>
<text class='total' x='129' y='164' font-size='16' font-weight='bold'>35</text>
<path d='M96 144v48h48z' fill='#ddd' stroke='#111' stroke-linejoin='round'/>
<text class='total' x='111' y='185' font-size='16' font-weight='bold'>13</text>
<rect class='block' x='0' y='192' width='48' height='48' fill='#555'/>
<rect class='block' x='48' y='192' width='48' height='48' fill='#555'/>
<path d='M48 192h48v48z' fill='#ddd' stroke='#111' stroke-linejoin='round'/>
<text class='total' x='81' y='212' font-size='16' font-weight='bold'>8</text>
<path d='M48 192v48h48z' fill='#ddd' stroke='#111' stroke-linejoin='round'/>
<text class='total' x='63' y='233' font-size='16' font-weight='bold'>3</text>
<rect class='block' x='192' y='192' width='48' height='48' fill='#555'/>
<path d='M192 192h48v48z' fill='#ddd' stroke='#111' stroke-linejoin='round'/>
<text class='total' x='225' y='212' font-size='16' font-weight='bold'>3</text>
<path d='M192 192v48h48z' fill='#ddd' stroke='#111' stroke-linejoin='round'/>
<text class='total' x='207' y='233' font-size='16' font-weight='bold'>8</text>
<rect class='block' x='336' y='192' width='48' height='48' fill='#555'/>
<rect class='block' x='0' y='240' width='48' height='48' fill='#555'/>
<path d='M0 240h48v48z' fill='#ddd' stroke='#111' stroke-linejoin='round'/>
<text class='total' x='33' y='260' font-size='16' font-weight='bold'>15</text>
<rect class='block' x='288' y='240' width='48' height='48' fill='#555'/>
<path d='M288 240v48h48z' fill='#ddd' stroke='#111' stroke-linejoin='round'/>
<text class='total' x='303' y='281' font-size='16' font-weight='bold'>5</text>
<rect class='block' x='336' y='240' width='48' height='48' fill='#555'/>
<path d='M336 240v48h48z' fill='#ddd' stroke='#111' stroke-linejoin='round'/>
<text class='total' x='351' y='281' font-size='16' font-weight='bold'>16</text>
<rect class='block' x='0' y='288' width='48' height='48' fill='#555'/>
<path d='M0 288h48v48z' fill='#ddd' stroke='#111' stroke-linejoin='round'/>
<text class='total' x='33' y='308' font-size='16' font-weight='bold'>11</text>
<rect class='block' x='144' y='288' width='48' height='48' fill='#555'/>
<path d='M144 288h48v48z' fill='#ddd' stroke='#111' stroke-linejoin='round'/>
<text class='total' x='177' y='308' font-size='16' font-weight='bold'>17</text>
<rect class='block' x='0' y='336' width='48' height='48' fill='#555'/>
<rect class='block' x='48' y='336' width='48' height='48' fill='#555'/>
<rect class='block' x='96' y='336' width='48' height='48' fill='#555'/>
<rect class='block' x='144' y='336' width='48' height='48' fill='#555'/>
<path d='M144 336h48v48z' fill='#ddd' stroke='#111' stroke-linejoin='round'/>
<text class='total' x='177' y='356' font-size='16' font-weight='bold'>14</text>
<path d='M48 0V384M0 48H384M96 0V384M0 96H384M144 0V384M0 144H384M192 0V384M0 192H384M240 0V384M0 240H384M288 0V384M0 288H384M336 0V384M0 336H384' stroke='#111'/>
<rect width='384' height='384' fill='none' stroke='#111' stroke-width='3'/>
</g>
<text x='20' y='486' font-size='13'>Put a digit from 1 to 9 in each white cell.</text>
<text x='20' y='504' font-size='13'>Each run adds up to the total to its left or above it.</text>
<text x='20' y='522' font-size='13'>No digit repeats in a run. You never need to guess.</text>
<text x='20' y='540' font-size='13'>You need no pencil marks.</text>
<text x='20' y='572' font-size='13' font-weight='bold'>Yesterday&#39;s answer, No. 20270108</text>
<g transform='translate(20 582)' text-anchor='middle'>
<text class='small-digit' x='12' y='18' font-size='16'>4</text>
<text class='small-digit' x='36' y='18' font-size='16'>6</text>
<text class='small-digit' x='60' y='18' font-size='16'>8</text>
<text class='small-digit' x='84' y='18' font-size='16'>7</text>
<text class='small-digit' x='108' y='18' font-size='16'>9</text>
<rect class='small-block' x='120' y='0' width='24' height='24' fill='#555'/>
<rect class='small-block' x='144' y='0' width='24' height='24' fill='#555'/>
<text class='small-digit' x='12' y='42' font-size='16'>2</text>
<text class='small-digit' x='36' y='42' font-size='16'>5</text>
<text class='small-digit' x='60' y='42' font-size='16'>6</text>
<text class='small-digit' x='84' y='42' font-size='16'>9</text>
<text class='small-digit' x='108' y='42' font-size='16'>8</text>
<rect class='small-block' x='120' y='24' width='24' height='24' fill='#555'/>
<rect class='small-block' x='144' y='24' width='24' height='24' fill='#555'/>
<rect class='small-block' x='0' y='48' width='24' height='24' fill='#555'/>
<text class='small-digit' x='36' y='66' font-size='16'>8</text>
<text class='small-digit' x='60' y='66' font-size='16'>9</text>
<rect class='small-block' x='72' y='48' width='24' height='24' fill='#555'/>
<text class='small-digit' x='108' y='66' font-size='16'>6</text>
<text class='small-digit' x='132' y='66' font-size='16'>4</text>
<text class='small-digit' x='156' y='66' font-size='16'>9</text>
<text class='small-digit' x='12' y='90' font-size='16'>1</text>
<text class='small-digit' x='36' y='90' font-size='16'>7</text>
<rect class='small-block' x='48' y='72' width='24' height='24' fill='#555'/>
<rect class='small-block' x='72' y='72' width='24' height='24' fill='#555'/>
<rect class='small-block' x='96' y='72' width='24' height='24' fill='#555'/>
<text class='small-digit' x='132' y='90' font-size='16'>1</text>
<text class='small-digit' x='156' y='90' font-size='16'>8</text>
<text class='small-digit' x='12' y='114' font-size='16'>3</text>
<text class='small-digit' x='36' y='114' font-size='16'>9</text>
<text class='small-digit' x='60' y='114' font-size='16'>7</text>
<rect class='small-block' x='72' y='96' width='24' height='24' fill='#555'/>
<text class='small-digit' x='108' y='114' font-size='16'>1</text>
<text class='small-digit' x='132' y='114' font-size='16'>3</text>
<rect class='small-block' x='144' y='96' width='24' height='24' fill='#555'/>
<rect class='small-block' x='0' y='120' width='24' height='24' fill='#555'/>
<rect class='small-block' x='24' y='120' width='24' height='24' fill='#555'/>
<text class='small-digit' x='60' y='138' font-size='16'>2</text>
<text class='small-digit' x='84' y='138' font-size='16'>3</text>
<text class='small-digit' x='108' y='138' font-size='16'>4</text>
<text class='small-digit' x='132' y='138' font-size='16'>5</text>
<text class='small-digit' x='156' y='138' font-size='16'>1</text>
<rect class='small-block' x='0' y='144' width='24' height='24' fill='#555'/>
<rect class='small-block' x='24' y='144' width='24' height='24' fill='#555'/>
<text class='small-digit' x='60' y='162' font-size='16'>8</text>
<text class='small-digit' x='84' y='162' font-size='16'>6</text>
<text class='small-digit' x='108' y='162' font-size='16'>9</text>
<text class='small-digit' x='132' y='162' font-size='16'>7</text>
<text class='small-digit' x='156' y='162' font-size='16'>3</text>
<path d='M24 0V168M0 24H168M48 0V168M0 48H168M72 0V168M0 72H168M96 0V168M0 96H168M120 0V168M0 120H168M144 0V168M0 144H168' stroke='#111'/>
<rect width='168' height='168' fill='none' stroke='#111' stroke-width='2'/>
</g>
</svg>
