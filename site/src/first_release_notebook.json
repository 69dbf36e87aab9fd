{"digs":[{"find":{"quarry":"lagoon","number":4242},"bench":{"pieces":[{"pose":{"strain":{"upright":-0.000226377951155321,"slanted":-0.0003174353088106763},"heading":87,"at":{"x":73.7261650290053,"y":835.4686219213131}},"group":0},{"pose":{"strain":{"upright":-0.18160799738441194,"slanted":-0.08255898574671042},"heading":87,"at":{"x":-549.4755891150919,"y":703.632834991137}},"group":0},{"pose":{"strain":{"upright":0.0003527742680531909,"slanted":-3.389052482272864e-05},"heading":87,"at":{"x":-241.033040771371,"y":970.8424585681133}},"group":0}]}}],"successes":[]}
