{"seed":7,"year":8,"sites":{"nests":[[0,{"species":"puffin","row":16,"start":24}],[1,{"species":"guillemot","row":9,"start":12}],[2,{"species":"puffin","row":16,"start":26}],[3,{"species":"guillemot","row":9,"start":13}],[4,{"species":"puffin","row":16,"start":28}],[5,{"species":"kittiwake","row":13,"start":51}],[6,{"species":"guillemot","row":9,"start":14}],[7,{"species":"kittiwake","row":12,"start":54}],[8,{"species":"kittiwake","row":9,"start":54}],[9,{"species":"kittiwake","row":9,"start":57}],[10,{"species":"guillemot","row":9,"start":15}],[11,{"species":"guillemot","row":9,"start":16}],[12,{"species":"guillemot","row":9,"start":17}],[13,{"species":"puffin","row":16,"start":30}],[14,{"species":"guillemot","row":9,"start":18}],[15,{"species":"kittiwake","row":8,"start":54}],[16,{"species":"kittiwake","row":6,"start":57}],[17,{"species":"kittiwake","row":8,"start":66}],[18,{"species":"puffin","row":16,"start":32}],[19,{"species":"kittiwake","row":8,"start":75}],[20,{"species":"kittiwake","row":6,"start":78}],[21,{"species":"guillemot","row":9,"start":19}],[22,{"species":"guillemot","row":9,"start":20}],[23,{"species":"guillemot","row":9,"start":21}],[24,{"species":"kittiwake","row":2,"start":78}],[25,{"species":"guillemot","row":9,"start":22}],[26,{"species":"kittiwake","row":11,"start":36}],[27,{"species":"guillemot","row":9,"start":23}],[28,{"species":"guillemot","row":9,"start":24}],[29,{"species":"guillemot","row":9,"start":25}],[30,{"species":"puffin","row":16,"start":34}],[31,{"species":"kittiwake","row":12,"start":30}],[32,{"species":"kittiwake","row":12,"start":15}],[33,{"species":"puffin","row":16,"start":36}],[34,{"species":"puffin","row":15,"start":22}],[35,{"species":"puffin","row":15,"start":20}],[36,{"species":"guillemot","row":9,"start":26}],[37,{"species":"kittiwake","row":11,"start":15}],[38,{"species":"puffin","row":15,"start":18}],[39,{"species":"kittiwake","row":6,"start":12}],[40,{"species":"kittiwake","row":2,"start":6}],[41,{"species":"guillemot","row":9,"start":27}],[42,{"species":"kittiwake","row":6,"start":30}],[43,{"species":"guillemot","row":9,"start":28}],[47,{"species":"guillemot","row":9,"start":29}],[48,{"species":"puffin","row":15,"start":39}],[49,{"species":"guillemot","row":9,"start":30}],[50,{"species":"guillemot","row":9,"start":31}],[51,{"species":"guillemot","row":9,"start":32}],[52,{"species":"guillemot","row":7,"start":36}],[54,{"species":"guillemot","row":7,"start":37}],[55,{"species":"guillemot","row":7,"start":38}],[58,{"species":"puffin","row":15,"start":41}],[60,{"species":"guillemot","row":7,"start":39}],[63,{"species":"guillemot","row":7,"start":40}],[64,{"species":"puffin","row":15,"start":43}],[65,{"species":"guillemot","row":7,"start":41}],[66,{"species":"puffin","row":15,"start":45}],[67,{"species":"guillemot","row":7,"start":42}],[68,{"species":"puffin","row":15,"start":47}],[69,{"species":"puffin","row":15,"start":49}],[70,{"species":"guillemot","row":7,"start":43}],[71,{"species":"guillemot","row":7,"start":44}],[72,{"species":"puffin","row":9,"start":69}],[74,{"species":"puffin","row":9,"start":71}],[80,{"species":"guillemot","row":7,"start":45}],[81,{"species":"guillemot","row":7,"start":46}],[82,{"species":"guillemot","row":7,"start":47}],[85,{"species":"guillemot","row":7,"start":48}],[86,{"species":"guillemot","row":7,"start":49}],[87,{"species":"guillemot","row":7,"start":50}],[89,{"species":"puffin","row":9,"start":73}]]},"book":{"pairs":[[0,{"id":0,"species":"puffin","family":0,"generation":1,"first_year":1,"last_year":17,"stays":[{"year":1,"nest":{"species":"puffin","row":16,"start":24}}],"chick_years":[3,5,7,8],"recruits":1}],[1,{"id":1,"species":"guillemot","family":1,"generation":1,"first_year":1,"last_year":13,"stays":[{"year":1,"nest":{"species":"guillemot","row":9,"start":12}}],"chick_years":[1,2,3,4,5,6,7,8],"recruits":3}],[2,{"id":2,"species":"puffin","family":2,"generation":1,"first_year":1,"last_year":19,"stays":[{"year":1,"nest":{"species":"puffin","row":16,"start":26}}],"chick_years":[1,2,3,4,5,6,7],"recruits":3}],[3,{"id":3,"species":"guillemot","family":3,"generation":1,"first_year":1,"last_year":12,"stays":[{"year":1,"nest":{"species":"guillemot","row":9,"start":13}}],"chick_years":[1,2,3,4,5,6,8],"recruits":3}],[4,{"id":4,"species":"puffin","family":4,"generation":1,"first_year":1,"last_year":19,"stays":[{"year":1,"nest":{"species":"puffin","row":16,"start":28}}],"chick_years":[1,2,3,4,5,6,7,8],"recruits":3}],[5,{"id":5,"species":"kittiwake","family":5,"generation":1,"first_year":1,"last_year":16,"stays":[{"year":1,"nest":{"species":"kittiwake","row":13,"start":51}}],"chick_years":[1,2,5,6,7],"recruits":2}],[6,{"id":6,"species":"guillemot","family":6,"generation":1,"first_year":1,"last_year":17,"stays":[{"year":1,"nest":{"species":"guillemot","row":9,"start":14}}],"chick_years":[1,2,3,5,6,7,8],"recruits":3}],[7,{"id":7,"species":"kittiwake","family":7,"generation":1,"first_year":1,"last_year":13,"stays":[{"year":1,"nest":{"species":"kittiwake","row":12,"start":54}}],"chick_years":[1,2,3,4,5,6,7,8],"recruits":2}],[8,{"id":8,"species":"kittiwake","family":8,"generation":1,"first_year":1,"last_year":17,"stays":[{"year":1,"nest":{"species":"kittiwake","row":9,"start":54}}],"chick_years":[2,3,4,5,6,7,8],"recruits":2}],[9,{"id":9,"species":"kittiwake","family":9,"generation":1,"first_year":2,"last_year":17,"stays":[{"year":2,"nest":{"species":"kittiwake","row":9,"start":57}}],"chick_years":[2,4,5,6],"recruits":2}],[10,{"id":10,"species":"guillemot","family":10,"generation":1,"first_year":2,"last_year":19,"stays":[{"year":2,"nest":{"species":"guillemot","row":9,"start":15}}],"chick_years":[2,3,7,8],"recruits":2}],[11,{"id":11,"species":"guillemot","family":1,"parent":1,"generation":2,"first_year":3,"last_year":11,"stays":[{"year":3,"nest":{"species":"guillemot","row":9,"start":16}}],"chick_years":[3,5,6,8],"recruits":1}],[12,{"id":12,"species":"guillemot","family":6,"parent":6,"generation":2,"first_year":3,"last_year":19,"stays":[{"year":3,"nest":{"species":"guillemot","row":9,"start":17}}],"chick_years":[6,7],"recruits":0}],[13,{"id":13,"species":"puffin","family":2,"parent":2,"generation":2,"first_year":3,"last_year":13,"stays":[{"year":3,"nest":{"species":"puffin","row":16,"start":30}}],"chick_years":[3,4,5],"recruits":2}],[14,{"id":14,"species":"guillemot","family":11,"generation":1,"first_year":3,"last_year":12,"stays":[{"year":3,"nest":{"species":"guillemot","row":9,"start":18}}],"chick_years":[3,4,5,6,8],"recruits":2}],[15,{"id":15,"species":"kittiwake","family":5,"parent":5,"generation":2,"first_year":3,"last_year":12,"stays":[{"year":3,"nest":{"species":"kittiwake","row":8,"start":54}}],"chick_years":[3,4,6,8],"recruits":1}],[16,{"id":16,"species":"kittiwake","family":7,"parent":7,"generation":2,"first_year":3,"last_year":21,"stays":[{"year":3,"nest":{"species":"kittiwake","row":6,"start":57}}],"chick_years":[3,4,5,6,8],"recruits":2}],[17,{"id":17,"species":"kittiwake","family":8,"parent":8,"generation":2,"first_year":4,"last_year":13,"stays":[{"year":4,"nest":{"species":"kittiwake","row":8,"start":66}}],"chick_years":[4,5,7,8],"recruits":0}],[18,{"id":18,"species":"puffin","family":2,"parent":2,"generation":2,"first_year":4,"last_year":18,"stays":[{"year":4,"nest":{"species":"puffin","row":16,"start":32}}],"chick_years":[5,6,7],"recruits":1}],[19,{"id":19,"species":"kittiwake","family":7,"parent":7,"generation":2,"first_year":4,"last_year":22,"stays":[{"year":4,"nest":{"species":"kittiwake","row":8,"start":75}}],"chick_years":[4,5,6,7,8],"recruits":1}],[20,{"id":20,"species":"kittiwake","family":5,"parent":5,"generation":2,"first_year":4,"last_year":16,"stays":[{"year":4,"nest":{"species":"kittiwake","row":6,"start":78}}],"chick_years":[6,7,8],"recruits":0}],[21,{"id":21,"species":"guillemot","family":10,"parent":10,"generation":2,"first_year":4,"last_year":16,"stays":[{"year":4,"nest":{"species":"guillemot","row":9,"start":19}}],"chick_years":[5,6,7,8],"recruits":2}],[22,{"id":22,"species":"guillemot","family":12,"generation":1,"first_year":4,"last_year":22,"stays":[{"year":4,"nest":{"species":"guillemot","row":9,"start":20}}],"chick_years":[4,5],"recruits":2}],[23,{"id":23,"species":"guillemot","family":6,"parent":6,"generation":2,"first_year":4,"last_year":17,"stays":[{"year":4,"nest":{"species":"guillemot","row":9,"start":21}}],"chick_years":[4,5,6,8],"recruits":3}],[24,{"id":24,"species":"kittiwake","family":9,"parent":9,"generation":2,"first_year":4,"last_year":13,"stays":[{"year":4,"nest":{"species":"kittiwake","row":2,"start":78}}],"chick_years":[5,7,8],"recruits":0}],[25,{"id":25,"species":"guillemot","family":1,"parent":1,"generation":2,"first_year":4,"last_year":22,"stays":[{"year":4,"nest":{"species":"guillemot","row":9,"start":22}}],"chick_years":[4,6,7],"recruits":2}],[26,{"id":26,"species":"kittiwake","family":8,"parent":8,"generation":2,"first_year":5,"last_year":20,"stays":[{"year":5,"nest":{"species":"kittiwake","row":11,"start":36}}],"chick_years":[5,6,7,8],"recruits":0}],[27,{"id":27,"species":"guillemot","family":1,"parent":1,"generation":2,"first_year":5,"last_year":15,"stays":[{"year":5,"nest":{"species":"guillemot","row":9,"start":23}}],"chick_years":[5,6,7,8],"recruits":2}],[28,{"id":28,"species":"guillemot","family":10,"parent":10,"generation":2,"first_year":5,"last_year":19,"stays":[{"year":5,"nest":{"species":"guillemot","row":9,"start":24}}],"chick_years":[5,8],"recruits":1}],[29,{"id":29,"species":"guillemot","family":3,"parent":3,"generation":2,"first_year":5,"last_year":17,"stays":[{"year":5,"nest":{"species":"guillemot","row":9,"start":25}}],"chick_years":[5,6,7,8],"recruits":1}],[30,{"id":30,"species":"puffin","family":2,"parent":13,"generation":3,"first_year":5,"last_year":19,"stays":[{"year":5,"nest":{"species":"puffin","row":16,"start":34}}],"chick_years":[5,7,8],"recruits":1}],[31,{"id":31,"species":"kittiwake","family":13,"generation":1,"first_year":5,"last_year":18,"stays":[{"year":5,"nest":{"species":"kittiwake","row":12,"start":30}}],"chick_years":[5,6,7,8],"recruits":0}],[32,{"id":32,"species":"kittiwake","family":7,"parent":16,"generation":3,"first_year":5,"last_year":23,"stays":[{"year":5,"nest":{"species":"kittiwake","row":12,"start":15}}],"chick_years":[6,7,8],"recruits":0}],[33,{"id":33,"species":"puffin","family":4,"parent":4,"generation":2,"first_year":5,"last_year":16,"stays":[{"year":5,"nest":{"species":"puffin","row":16,"start":36}}],"chick_years":[5],"recruits":0}],[34,{"id":34,"species":"puffin","family":0,"parent":0,"generation":2,"first_year":5,"last_year":18,"stays":[{"year":5,"nest":{"species":"puffin","row":15,"start":22}}],"chick_years":[6,8],"recruits":1}],[35,{"id":35,"species":"puffin","family":4,"parent":4,"generation":2,"first_year":6,"last_year":19,"stays":[{"year":6,"nest":{"species":"puffin","row":15,"start":20}}],"chick_years":[6,7,8],"recruits":1}],[36,{"id":36,"species":"guillemot","family":12,"parent":22,"generation":2,"first_year":6,"last_year":19,"stays":[{"year":6,"nest":{"species":"guillemot","row":9,"start":26}}],"chick_years":[6,7,8],"recruits":0}],[37,{"id":37,"species":"kittiwake","family":9,"parent":9,"generation":2,"first_year":6,"last_year":13,"stays":[{"year":6,"nest":{"species":"kittiwake","row":11,"start":15}}],"chick_years":[6,8],"recruits":0}],[38,{"id":38,"species":"puffin","family":14,"generation":1,"first_year":6,"last_year":16,"stays":[{"year":6,"nest":{"species":"puffin","row":15,"start":18}}],"chick_years":[6,7,8],"recruits":0}],[39,{"id":39,"species":"kittiwake","family":7,"parent":19,"generation":3,"first_year":6,"last_year":22,"stays":[{"year":6,"nest":{"species":"kittiwake","row":6,"start":12}}],"chick_years":[6,8],"recruits":0}],[40,{"id":40,"species":"kittiwake","family":5,"parent":15,"generation":3,"first_year":6,"last_year":14,"stays":[{"year":6,"nest":{"species":"kittiwake","row":2,"start":6}}],"chick_years":[6,7,8],"recruits":0}],[41,{"id":41,"species":"guillemot","family":6,"parent":23,"generation":3,"first_year":6,"last_year":23,"stays":[{"year":6,"nest":{"species":"guillemot","row":9,"start":27}}],"chick_years":[8],"recruits":0}],[42,{"id":42,"species":"kittiwake","family":7,"parent":16,"generation":3,"first_year":6,"last_year":23,"stays":[{"year":6,"nest":{"species":"kittiwake","row":6,"start":30}}],"chick_years":[6,7,8],"recruits":0}],[43,{"id":43,"species":"guillemot","family":1,"parent":25,"generation":3,"first_year":6,"last_year":16,"stays":[{"year":6,"nest":{"species":"guillemot","row":9,"start":28}}],"chick_years":[6,8],"recruits":0}],[47,{"id":47,"species":"guillemot","family":3,"parent":3,"generation":2,"first_year":6,"last_year":22,"stays":[{"year":6,"nest":{"species":"guillemot","row":9,"start":29}}],"chick_years":[6,7],"recruits":0}],[48,{"id":48,"species":"puffin","family":2,"parent":13,"generation":3,"first_year":6,"last_year":15,"stays":[{"year":6,"nest":{"species":"puffin","row":15,"start":39}}],"chick_years":[6,7],"recruits":1}],[49,{"id":49,"species":"guillemot","family":15,"generation":1,"first_year":6,"last_year":23,"stays":[{"year":6,"nest":{"species":"guillemot","row":9,"start":30}}],"chick_years":[7,8],"recruits":0}],[50,{"id":50,"species":"guillemot","family":10,"parent":21,"generation":3,"first_year":7,"last_year":14,"stays":[{"year":7,"nest":{"species":"guillemot","row":9,"start":31}}],"chick_years":[7,8],"recruits":0}],[51,{"id":51,"species":"guillemot","family":10,"parent":28,"generation":3,"first_year":7,"last_year":22,"stays":[{"year":7,"nest":{"species":"guillemot","row":9,"start":32}}],"chick_years":[7],"recruits":0}],[52,{"id":52,"species":"guillemot","family":11,"parent":14,"generation":2,"first_year":7,"last_year":23,"stays":[{"year":7,"nest":{"species":"guillemot","row":7,"start":36}}],"chick_years":[7],"recruits":0}],[54,{"id":54,"species":"guillemot","family":12,"parent":22,"generation":2,"first_year":7,"last_year":21,"stays":[{"year":7,"nest":{"species":"guillemot","row":7,"start":37}}],"chick_years":[7,8],"recruits":0}],[55,{"id":55,"species":"guillemot","family":1,"parent":11,"generation":3,"first_year":7,"last_year":16,"stays":[{"year":7,"nest":{"species":"guillemot","row":7,"start":38}}],"chick_years":[7,8],"recruits":0}],[58,{"id":58,"species":"puffin","family":2,"parent":30,"generation":4,"first_year":7,"last_year":24,"stays":[{"year":7,"nest":{"species":"puffin","row":15,"start":41}}],"chick_years":[7],"recruits":0}],[60,{"id":60,"species":"guillemot","family":1,"parent":27,"generation":3,"first_year":7,"last_year":19,"stays":[{"year":7,"nest":{"species":"guillemot","row":7,"start":39}}],"chick_years":[8],"recruits":0}],[63,{"id":63,"species":"guillemot","family":16,"generation":1,"first_year":7,"last_year":17,"stays":[{"year":7,"nest":{"species":"guillemot","row":7,"start":40}}],"chick_years":[7,8],"recruits":0}],[64,{"id":64,"species":"puffin","family":17,"generation":1,"first_year":7,"last_year":23,"stays":[{"year":7,"nest":{"species":"puffin","row":15,"start":43}}],"chick_years":[7,8],"recruits":0}],[65,{"id":65,"species":"guillemot","family":6,"parent":23,"generation":3,"first_year":7,"last_year":21,"stays":[{"year":7,"nest":{"species":"guillemot","row":7,"start":41}}],"chick_years":[7,8],"recruits":0}],[66,{"id":66,"species":"puffin","family":4,"parent":4,"generation":2,"first_year":7,"last_year":22,"stays":[{"year":7,"nest":{"species":"puffin","row":15,"start":45}}],"chick_years":[7,8],"recruits":0}],[67,{"id":67,"species":"guillemot","family":6,"parent":23,"generation":3,"first_year":8,"last_year":25,"stays":[{"year":8,"nest":{"species":"guillemot","row":7,"start":42}}],"chick_years":[8],"recruits":0}],[68,{"id":68,"species":"puffin","family":2,"parent":2,"generation":2,"first_year":8,"last_year":16,"stays":[{"year":8,"nest":{"species":"puffin","row":15,"start":47}}],"chick_years":[8],"recruits":0}],[69,{"id":69,"species":"puffin","family":2,"parent":18,"generation":3,"first_year":8,"last_year":16,"stays":[{"year":8,"nest":{"species":"puffin","row":15,"start":49}}],"chick_years":[8],"recruits":0}],[70,{"id":70,"species":"guillemot","family":11,"parent":14,"generation":2,"first_year":8,"last_year":23,"stays":[{"year":8,"nest":{"species":"guillemot","row":7,"start":43}}],"chick_years":[8],"recruits":0}],[71,{"id":71,"species":"guillemot","family":18,"generation":1,"first_year":8,"last_year":22,"stays":[{"year":8,"nest":{"species":"guillemot","row":7,"start":44}}],"chick_years":[8],"recruits":0}],[72,{"id":72,"species":"puffin","family":0,"parent":34,"generation":3,"first_year":8,"last_year":17,"stays":[{"year":8,"nest":{"species":"puffin","row":9,"start":69}}],"chick_years":[8],"recruits":0}],[74,{"id":74,"species":"puffin","family":2,"parent":48,"generation":4,"first_year":8,"last_year":23,"stays":[{"year":8,"nest":{"species":"puffin","row":9,"start":71}}],"chick_years":[8],"recruits":0}],[80,{"id":80,"species":"guillemot","family":10,"parent":21,"generation":3,"first_year":8,"last_year":26,"stays":[{"year":8,"nest":{"species":"guillemot","row":7,"start":45}}],"chick_years":[8],"recruits":0}],[81,{"id":81,"species":"guillemot","family":6,"parent":6,"generation":2,"first_year":8,"last_year":19,"stays":[{"year":8,"nest":{"species":"guillemot","row":7,"start":46}}],"chick_years":[8],"recruits":0}],[82,{"id":82,"species":"guillemot","family":1,"parent":25,"generation":3,"first_year":8,"last_year":24,"stays":[{"year":8,"nest":{"species":"guillemot","row":7,"start":47}}],"chick_years":[],"recruits":0}],[85,{"id":85,"species":"guillemot","family":3,"parent":29,"generation":3,"first_year":8,"last_year":20,"stays":[{"year":8,"nest":{"species":"guillemot","row":7,"start":48}}],"chick_years":[8],"recruits":0}],[86,{"id":86,"species":"guillemot","family":3,"parent":3,"generation":2,"first_year":8,"last_year":20,"stays":[{"year":8,"nest":{"species":"guillemot","row":7,"start":49}}],"chick_years":[],"recruits":0}],[87,{"id":87,"species":"guillemot","family":1,"parent":27,"generation":3,"first_year":8,"last_year":16,"stays":[{"year":8,"nest":{"species":"guillemot","row":7,"start":50}}],"chick_years":[8],"recruits":0}],[89,{"id":89,"species":"puffin","family":4,"parent":35,"generation":3,"first_year":8,"last_year":18,"stays":[{"year":8,"nest":{"species":"puffin","row":9,"start":73}}],"chick_years":[],"recruits":0}]],"next_id":90,"next_family":19},"censuses":[{"year":1,"is_stormy":false,"tallies":[["puffin",{"kept":0,"moved":0,"arrived":3,"waiting":0,"turned_away":0,"gone":0,"chicks":2}],["guillemot",{"kept":0,"moved":0,"arrived":3,"waiting":0,"turned_away":0,"gone":0,"chicks":3}],["kittiwake",{"kept":0,"moved":0,"arrived":3,"waiting":0,"turned_away":0,"gone":0,"chicks":2}]]},{"year":2,"is_stormy":false,"tallies":[["puffin",{"kept":3,"moved":0,"arrived":0,"waiting":0,"turned_away":0,"gone":0,"chicks":2}],["guillemot",{"kept":3,"moved":0,"arrived":1,"waiting":0,"turned_away":0,"gone":0,"chicks":4}],["kittiwake",{"kept":3,"moved":0,"arrived":1,"waiting":0,"turned_away":0,"gone":0,"chicks":4}]]},{"year":3,"is_stormy":false,"tallies":[["puffin",{"kept":3,"moved":0,"arrived":1,"waiting":0,"turned_away":0,"gone":0,"chicks":4}],["guillemot",{"kept":4,"moved":0,"arrived":3,"waiting":0,"turned_away":0,"gone":0,"chicks":6}],["kittiwake",{"kept":4,"moved":0,"arrived":2,"waiting":0,"turned_away":0,"gone":0,"chicks":4}]]},{"year":4,"is_stormy":false,"tallies":[["puffin",{"kept":4,"moved":0,"arrived":1,"waiting":0,"turned_away":0,"gone":0,"chicks":3}],["guillemot",{"kept":7,"moved":0,"arrived":4,"waiting":0,"turned_away":0,"gone":0,"chicks":6}],["kittiwake",{"kept":6,"moved":0,"arrived":4,"waiting":0,"turned_away":0,"gone":0,"chicks":7}]]},{"year":5,"is_stormy":false,"tallies":[["puffin",{"kept":5,"moved":0,"arrived":3,"waiting":0,"turned_away":0,"gone":0,"chicks":7}],["guillemot",{"kept":11,"moved":0,"arrived":3,"waiting":0,"turned_away":0,"gone":0,"chicks":11}],["kittiwake",{"kept":10,"moved":0,"arrived":3,"waiting":0,"turned_away":0,"gone":0,"chicks":10}]]},{"year":6,"is_stormy":false,"tallies":[["puffin",{"kept":8,"moved":0,"arrived":3,"waiting":0,"turned_away":0,"gone":0,"chicks":7}],["guillemot",{"kept":14,"moved":0,"arrived":5,"waiting":0,"turned_away":0,"gone":0,"chicks":14}],["kittiwake",{"kept":13,"moved":0,"arrived":4,"waiting":0,"turned_away":3,"gone":0,"chicks":15}]]},{"year":7,"is_stormy":false,"tallies":[["puffin",{"kept":11,"moved":0,"arrived":3,"waiting":0,"turned_away":0,"gone":0,"chicks":11}],["guillemot",{"kept":19,"moved":0,"arrived":8,"waiting":0,"turned_away":0,"gone":0,"chicks":18}],["kittiwake",{"kept":17,"moved":0,"arrived":0,"waiting":0,"turned_away":6,"gone":0,"chicks":12}]]},{"year":8,"is_stormy":false,"tallies":[["puffin",{"kept":14,"moved":0,"arrived":5,"waiting":0,"turned_away":0,"gone":0,"chicks":12}],["guillemot",{"kept":27,"moved":0,"arrived":9,"waiting":0,"turned_away":0,"gone":0,"chicks":28}],["kittiwake",{"kept":17,"moved":0,"arrived":0,"waiting":0,"turned_away":10,"gone":0,"chicks":15}]]}]}
