{"seed":5,"year":50,"sites":{"nests":[[23,{"species":"kittiwake","row":2,"start":3}],[25,{"species":"puffin","row":3,"start":10}],[27,{"species":"puffin","row":3,"start":12}],[30,{"species":"guillemot","row":2,"start":18}],[31,{"species":"guillemot","row":2,"start":19}],[32,{"species":"guillemot","row":2,"start":20}]]},"book":{"pairs":[[2,{"id":2,"species":"kittiwake","family":1,"generation":1,"first_year":1,"last_year":19,"stays":[{"year":1,"nest":{"species":"kittiwake","row":2,"start":6}}],"chick_years":[1,2,3,4,5,6,9,11,13,14,15,16,18],"recruits":1}],[9,{"id":9,"species":"kittiwake","family":1,"parent":2,"generation":2,"first_year":11,"last_year":26,"stays":[{"year":11,"nest":{"species":"kittiwake","row":2,"start":0}}],"chick_years":[12,14,17,21,23,24,25,26],"recruits":1}],[13,{"id":13,"species":"puffin","family":3,"generation":1,"first_year":18,"last_year":29,"stays":[{"year":18,"nest":{"species":"puffin","row":3,"start":12}}],"chick_years":[18,19,22,23,24,26,27,28,29],"recruits":0}],[14,{"id":14,"species":"kittiwake","family":4,"generation":1,"first_year":22,"last_year":30,"stays":[{"year":22,"nest":{"species":"kittiwake","row":2,"start":6}}],"chick_years":[23,24,25,26,27,29,30],"recruits":0}],[16,{"id":16,"species":"kittiwake","family":1,"parent":9,"generation":3,"first_year":27,"last_year":44,"stays":[{"year":27,"nest":{"species":"kittiwake","row":2,"start":0}},{"year":44}],"chick_years":[27,28,29,31,34,35,36,37,39,40,41,42],"recruits":0}],[17,{"id":17,"species":"puffin","family":5,"generation":1,"first_year":30,"last_year":46,"stays":[{"year":30,"nest":{"species":"puffin","row":3,"start":12}},{"year":44},{"year":45,"nest":{"species":"puffin","row":3,"start":12}}],"chick_years":[31,32,33,34,35,36,37,38,39,40,41,42,43,45],"recruits":0}],[18,{"id":18,"species":"kittiwake","family":6,"generation":1,"first_year":31,"last_year":39,"stays":[{"year":31,"nest":{"species":"kittiwake","row":2,"start":6}}],"chick_years":[31,32,35,36,37,38],"recruits":0}],[23,{"id":23,"species":"kittiwake","family":7,"generation":1,"first_year":40,"last_year":56,"stays":[{"year":40,"nest":{"species":"kittiwake","row":2,"start":6}},{"year":44},{"year":45,"nest":{"species":"kittiwake","row":2,"start":3}}],"chick_years":[40,41,42,45,46,47,48,49,50],"recruits":0}],[25,{"id":25,"species":"puffin","family":8,"generation":1,"first_year":45,"last_year":57,"stays":[{"year":45,"nest":{"species":"puffin","row":3,"start":10}}],"chick_years":[48,49,50],"recruits":0}],[27,{"id":27,"species":"puffin","family":9,"generation":1,"first_year":47,"last_year":60,"stays":[{"year":47,"nest":{"species":"puffin","row":3,"start":12}}],"chick_years":[47,48,49],"recruits":0}],[30,{"id":30,"species":"guillemot","family":10,"generation":1,"first_year":50,"last_year":57,"stays":[{"year":50,"nest":{"species":"guillemot","row":2,"start":18}}],"chick_years":[50],"recruits":0}],[31,{"id":31,"species":"guillemot","family":11,"generation":1,"first_year":50,"last_year":60,"stays":[{"year":50,"nest":{"species":"guillemot","row":2,"start":19}}],"chick_years":[50],"recruits":0}],[32,{"id":32,"species":"guillemot","family":12,"generation":1,"first_year":50,"last_year":61,"stays":[{"year":50,"nest":{"species":"guillemot","row":2,"start":20}}],"chick_years":[50],"recruits":0}]],"next_id":33,"next_family":13},"censuses":[{"year":21,"is_stormy":false,"tallies":[["kittiwake",{"kept":1,"moved":0,"arrived":0,"waiting":0,"turned_away":0,"gone":0,"chicks":1}],["puffin",{"kept":1,"moved":0,"arrived":0,"waiting":0,"turned_away":2,"gone":0,"chicks":0}],["guillemot",{"kept":0,"moved":0,"arrived":0,"waiting":0,"turned_away":3,"gone":0,"chicks":0}]]},{"year":22,"is_stormy":true,"tallies":[["kittiwake",{"kept":1,"moved":0,"arrived":1,"waiting":0,"turned_away":0,"gone":0,"chicks":0}],["puffin",{"kept":1,"moved":0,"arrived":0,"waiting":0,"turned_away":0,"gone":0,"chicks":1}],["guillemot",{"kept":0,"moved":0,"arrived":0,"waiting":0,"turned_away":3,"gone":0,"chicks":0}]]},{"year":23,"is_stormy":false,"tallies":[["kittiwake",{"kept":2,"moved":0,"arrived":0,"waiting":0,"turned_away":1,"gone":0,"chicks":2}],["puffin",{"kept":1,"moved":0,"arrived":0,"waiting":0,"turned_away":1,"gone":0,"chicks":1}],["guillemot",{"kept":0,"moved":0,"arrived":0,"waiting":0,"turned_away":3,"gone":0,"chicks":0}]]},{"year":24,"is_stormy":false,"tallies":[["kittiwake",{"kept":2,"moved":0,"arrived":0,"waiting":0,"turned_away":0,"gone":0,"chicks":2}],["puffin",{"kept":1,"moved":0,"arrived":0,"waiting":0,"turned_away":2,"gone":0,"chicks":1}],["guillemot",{"kept":0,"moved":0,"arrived":0,"waiting":0,"turned_away":3,"gone":0,"chicks":0}]]},{"year":25,"is_stormy":false,"tallies":[["kittiwake",{"kept":2,"moved":0,"arrived":0,"waiting":0,"turned_away":1,"gone":0,"chicks":2}],["puffin",{"kept":1,"moved":0,"arrived":0,"waiting":0,"turned_away":2,"gone":0,"chicks":0}],["guillemot",{"kept":0,"moved":0,"arrived":0,"waiting":0,"turned_away":3,"gone":0,"chicks":0}]]},{"year":26,"is_stormy":false,"tallies":[["kittiwake",{"kept":2,"moved":0,"arrived":0,"waiting":0,"turned_away":2,"gone":0,"chicks":2}],["puffin",{"kept":1,"moved":0,"arrived":0,"waiting":0,"turned_away":1,"gone":0,"chicks":1}],["guillemot",{"kept":0,"moved":0,"arrived":0,"waiting":0,"turned_away":3,"gone":0,"chicks":0}]]},{"year":27,"is_stormy":false,"tallies":[["kittiwake",{"kept":1,"moved":0,"arrived":1,"waiting":0,"turned_away":1,"gone":1,"chicks":2}],["puffin",{"kept":1,"moved":0,"arrived":0,"waiting":0,"turned_away":0,"gone":0,"chicks":1}],["guillemot",{"kept":0,"moved":0,"arrived":0,"waiting":0,"turned_away":3,"gone":0,"chicks":0}]]},{"year":28,"is_stormy":false,"tallies":[["puffin",{"kept":1,"moved":0,"arrived":0,"waiting":0,"turned_away":0,"gone":0,"chicks":1}],["kittiwake",{"kept":2,"moved":0,"arrived":0,"waiting":0,"turned_away":1,"gone":0,"chicks":1}],["guillemot",{"kept":0,"moved":0,"arrived":0,"waiting":0,"turned_away":3,"gone":0,"chicks":0}]]},{"year":29,"is_stormy":false,"tallies":[["puffin",{"kept":1,"moved":0,"arrived":0,"waiting":0,"turned_away":1,"gone":0,"chicks":1}],["kittiwake",{"kept":2,"moved":0,"arrived":0,"waiting":0,"turned_away":2,"gone":0,"chicks":2}],["guillemot",{"kept":0,"moved":0,"arrived":0,"waiting":0,"turned_away":3,"gone":0,"chicks":0}]]},{"year":30,"is_stormy":false,"tallies":[["puffin",{"kept":0,"moved":0,"arrived":1,"waiting":0,"turned_away":2,"gone":1,"chicks":0}],["kittiwake",{"kept":2,"moved":0,"arrived":0,"waiting":0,"turned_away":0,"gone":0,"chicks":1}],["guillemot",{"kept":0,"moved":0,"arrived":0,"waiting":0,"turned_away":3,"gone":0,"chicks":0}]]},{"year":31,"is_stormy":false,"tallies":[["kittiwake",{"kept":1,"moved":0,"arrived":1,"waiting":0,"turned_away":1,"gone":1,"chicks":2}],["puffin",{"kept":1,"moved":0,"arrived":0,"waiting":0,"turned_away":1,"gone":0,"chicks":1}],["guillemot",{"kept":0,"moved":0,"arrived":0,"waiting":0,"turned_away":3,"gone":0,"chicks":0}]]},{"year":32,"is_stormy":false,"tallies":[["kittiwake",{"kept":2,"moved":0,"arrived":0,"waiting":0,"turned_away":2,"gone":0,"chicks":1}],["puffin",{"kept":1,"moved":0,"arrived":0,"waiting":0,"turned_away":1,"gone":0,"chicks":1}],["guillemot",{"kept":0,"moved":0,"arrived":0,"waiting":0,"turned_away":3,"gone":0,"chicks":0}]]},{"year":33,"is_stormy":true,"tallies":[["kittiwake",{"kept":2,"moved":0,"arrived":0,"waiting":0,"turned_away":2,"gone":0,"chicks":0}],["puffin",{"kept":1,"moved":0,"arrived":0,"waiting":0,"turned_away":0,"gone":0,"chicks":1}],["guillemot",{"kept":0,"moved":0,"arrived":0,"waiting":0,"turned_away":3,"gone":0,"chicks":0}]]},{"year":34,"is_stormy":false,"tallies":[["kittiwake",{"kept":2,"moved":0,"arrived":0,"waiting":0,"turned_away":0,"gone":0,"chicks":1}],["puffin",{"kept":1,"moved":0,"arrived":0,"waiting":0,"turned_away":1,"gone":0,"chicks":1}],["guillemot",{"kept":0,"moved":0,"arrived":0,"waiting":0,"turned_away":3,"gone":0,"chicks":0}]]},{"year":35,"is_stormy":false,"tallies":[["kittiwake",{"kept":2,"moved":0,"arrived":0,"waiting":0,"turned_away":1,"gone":0,"chicks":2}],["puffin",{"kept":1,"moved":0,"arrived":0,"waiting":0,"turned_away":2,"gone":0,"chicks":1}],["guillemot",{"kept":0,"moved":0,"arrived":0,"waiting":0,"turned_away":3,"gone":0,"chicks":0}]]},{"year":36,"is_stormy":false,"tallies":[["kittiwake",{"kept":2,"moved":0,"arrived":0,"waiting":0,"turned_away":2,"gone":0,"chicks":2}],["puffin",{"kept":1,"moved":0,"arrived":0,"waiting":0,"turned_away":1,"gone":0,"chicks":1}],["guillemot",{"kept":0,"moved":0,"arrived":0,"waiting":0,"turned_away":3,"gone":0,"chicks":0}]]},{"year":37,"is_stormy":false,"tallies":[["kittiwake",{"kept":2,"moved":0,"arrived":0,"waiting":0,"turned_away":1,"gone":0,"chicks":2}],["puffin",{"kept":1,"moved":0,"arrived":0,"waiting":0,"turned_away":2,"gone":0,"chicks":1}],["guillemot",{"kept":0,"moved":0,"arrived":0,"waiting":0,"turned_away":3,"gone":0,"chicks":0}]]},{"year":38,"is_stormy":false,"tallies":[["kittiwake",{"kept":2,"moved":0,"arrived":0,"waiting":0,"turned_away":1,"gone":0,"chicks":1}],["puffin",{"kept":1,"moved":0,"arrived":0,"waiting":0,"turned_away":1,"gone":0,"chicks":1}],["guillemot",{"kept":0,"moved":0,"arrived":0,"waiting":0,"turned_away":3,"gone":0,"chicks":0}]]},{"year":39,"is_stormy":false,"tallies":[["kittiwake",{"kept":2,"moved":0,"arrived":0,"waiting":0,"turned_away":1,"gone":0,"chicks":1}],["puffin",{"kept":1,"moved":0,"arrived":0,"waiting":0,"turned_away":0,"gone":0,"chicks":1}],["guillemot",{"kept":0,"moved":0,"arrived":0,"waiting":0,"turned_away":3,"gone":0,"chicks":0}]]},{"year":40,"is_stormy":false,"tallies":[["kittiwake",{"kept":1,"moved":0,"arrived":1,"waiting":0,"turned_away":0,"gone":1,"chicks":2}],["puffin",{"kept":1,"moved":0,"arrived":0,"waiting":0,"turned_away":2,"gone":0,"chicks":1}],["guillemot",{"kept":0,"moved":0,"arrived":0,"waiting":0,"turned_away":3,"gone":0,"chicks":0}]]},{"year":41,"is_stormy":false,"tallies":[["kittiwake",{"kept":2,"moved":0,"arrived":0,"waiting":0,"turned_away":0,"gone":0,"chicks":2}],["puffin",{"kept":1,"moved":0,"arrived":0,"waiting":0,"turned_away":1,"gone":0,"chicks":1}],["guillemot",{"kept":0,"moved":0,"arrived":0,"waiting":0,"turned_away":3,"gone":0,"chicks":0}]]},{"year":42,"is_stormy":false,"tallies":[["kittiwake",{"kept":2,"moved":0,"arrived":0,"waiting":0,"turned_away":2,"gone":0,"chicks":2}],["puffin",{"kept":1,"moved":0,"arrived":0,"waiting":0,"turned_away":0,"gone":0,"chicks":1}],["guillemot",{"kept":0,"moved":0,"arrived":0,"waiting":0,"turned_away":3,"gone":0,"chicks":0}]]},{"year":43,"is_stormy":true,"tallies":[["kittiwake",{"kept":2,"moved":0,"arrived":0,"waiting":0,"turned_away":1,"gone":0,"chicks":0}],["puffin",{"kept":1,"moved":0,"arrived":0,"waiting":0,"turned_away":0,"gone":0,"chicks":1}],["guillemot",{"kept":0,"moved":0,"arrived":0,"waiting":0,"turned_away":3,"gone":0,"chicks":0}]]},{"year":44,"is_stormy":true,"tallies":[["kittiwake",{"kept":0,"moved":0,"arrived":0,"waiting":2,"turned_away":1,"gone":0,"chicks":0}],["puffin",{"kept":0,"moved":0,"arrived":0,"waiting":1,"turned_away":0,"gone":0,"chicks":0}],["guillemot",{"kept":0,"moved":0,"arrived":0,"waiting":0,"turned_away":3,"gone":0,"chicks":0}]]},{"year":45,"is_stormy":false,"tallies":[["kittiwake",{"kept":0,"moved":1,"arrived":0,"waiting":0,"turned_away":1,"gone":1,"chicks":1}],["puffin",{"kept":0,"moved":1,"arrived":1,"waiting":0,"turned_away":0,"gone":0,"chicks":1}],["guillemot",{"kept":0,"moved":0,"arrived":0,"waiting":0,"turned_away":3,"gone":0,"chicks":0}]]},{"year":46,"is_stormy":false,"tallies":[["puffin",{"kept":2,"moved":0,"arrived":0,"waiting":0,"turned_away":1,"gone":0,"chicks":0}],["kittiwake",{"kept":1,"moved":0,"arrived":0,"waiting":0,"turned_away":0,"gone":0,"chicks":1}],["guillemot",{"kept":0,"moved":0,"arrived":0,"waiting":0,"turned_away":3,"gone":0,"chicks":0}]]},{"year":47,"is_stormy":false,"tallies":[["puffin",{"kept":1,"moved":0,"arrived":1,"waiting":0,"turned_away":1,"gone":1,"chicks":1}],["kittiwake",{"kept":1,"moved":0,"arrived":0,"waiting":0,"turned_away":1,"gone":0,"chicks":1}],["guillemot",{"kept":0,"moved":0,"arrived":0,"waiting":0,"turned_away":3,"gone":0,"chicks":0}]]},{"year":48,"is_stormy":false,"tallies":[["kittiwake",{"kept":1,"moved":0,"arrived":0,"waiting":0,"turned_away":2,"gone":0,"chicks":1}],["puffin",{"kept":2,"moved":0,"arrived":0,"waiting":0,"turned_away":1,"gone":0,"chicks":2}],["guillemot",{"kept":0,"moved":0,"arrived":0,"waiting":0,"turned_away":3,"gone":0,"chicks":0}]]},{"year":49,"is_stormy":false,"tallies":[["kittiwake",{"kept":1,"moved":0,"arrived":0,"waiting":0,"turned_away":1,"gone":0,"chicks":1}],["puffin",{"kept":2,"moved":0,"arrived":0,"waiting":0,"turned_away":0,"gone":0,"chicks":2}],["guillemot",{"kept":0,"moved":0,"arrived":0,"waiting":0,"turned_away":3,"gone":0,"chicks":0}]]},{"year":50,"is_stormy":false,"tallies":[["kittiwake",{"kept":1,"moved":0,"arrived":0,"waiting":0,"turned_away":1,"gone":0,"chicks":1}],["puffin",{"kept":2,"moved":0,"arrived":0,"waiting":0,"turned_away":3,"gone":0,"chicks":1}],["guillemot",{"kept":0,"moved":0,"arrived":3,"waiting":0,"turned_away":0,"gone":0,"chicks":3}]]}]}
