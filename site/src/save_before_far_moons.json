{"pages":[{"number":188,"lineup":{"stations":[12,0,-12]},"watched":[{"stations":[12,0,-12]},{"stations":[12,0,-12]},{"stations":[12,0,-12]},{"stations":[12,0,-12]}],"sketch":{"loops":[[{"x":-18121,"y":-169},{"x":-12294,"y":-8216},{"x":-11088,"y":-9983},{"x":-9560,"y":-12000},{"x":-1542,"y":-17536},{"x":-623,"y":-17829},{"x":1024,"y":-18335},{"x":11328,"y":-19447},{"x":15685,"y":-16243},{"x":18040,"y":-12000},{"x":20066,"y":-3504},{"x":18900,"y":0},{"x":18686,"y":678},{"x":12633,"y":11375},{"x":12411,"y":11554},{"x":11740,"y":12000},{"x":2783,"y":14393},{"x":515,"y":14751},{"x":-1044,"y":15208},{"x":-8240,"y":12000},{"x":-9725,"y":10071},{"x":-11757,"y":7175},{"x":-20011,"y":3447},{"x":-18260,"y":0}]],"path":[]},"called":["notch"],"is_handed_in":true}],"set_aside":[]}
