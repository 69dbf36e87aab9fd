{"digs":[{"find":{"quarry":"fold","number":12},"bench":{"pieces":[{"pose":{"strain":{"upright":-0.003212423326042435,"slanted":-0.011488162963723292},"heading":800,"at":{"x":-51.345515882405245,"y":-202.3918307536967}},"group":3},{"pose":{"strain":{"upright":-0.06397926477265725,"slanted":-0.062484495410278756},"heading":800,"at":{"x":-28.17198836714524,"y":401.35930713768846}},"group":3},{"pose":{"strain":{"upright":-0.003212423326042435,"slanted":-0.011488162963723292},"heading":800,"at":{"x":200.13959249374918,"y":106.12782636810351}},"group":3},{"pose":{"strain":{"upright":-0.003212423326042435,"slanted":-0.011488162963723292},"heading":800,"at":{"x":-201.35059159674603,"y":234.8800766007642}},"group":3},{"pose":{"strain":{"upright":-0.041421053828453736,"slanted":0.034038098185953325},"heading":800,"at":{"x":60.69568781746808,"y":255.59682159472845}},"group":3},{"pose":{"strain":{"upright":-0.003212423326042435,"slanted":-0.011488162963723292},"heading":800,"at":{"x":-247.50526143643174,"y":-125.464024772132}},"group":3},{"pose":{"strain":{"upright":-0.003212423326042435,"slanted":-0.011488162963723292},"heading":800,"at":{"x":-223.39747905636307,"y":-372.4336134672096}},"group":3},{"pose":{"strain":{"upright":-0.003212423326042435,"slanted":-0.011488162963723292},"heading":800,"at":{"x":-74.40547773677619,"y":149.59041231234818}},"group":3},{"pose":{"strain":{"upright":-0.003212423326042435,"slanted":-0.011488162963723292},"heading":800,"at":{"x":64.05958261229242,"y":-84.1318781825928}},"group":3}]},"was_moved":true}],"successes":[{"find":{"quarry":"fold","number":12},"accuracy":98}]}
