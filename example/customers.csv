surrogate_key,member_id,name,valid_from,valid_to
1001,C-100,Acme Tools,2009-03-01,2014-07-01
1002,C-200,Blue Harbor Foods,2010-05-17,2018-01-01
1003,C-300,Café Müller,2011-09-01,2021-04-01
1004,C-400,Northwind Traders,2012-01-09,2016-10-01
1005,C-100,Acme Industries,2014-07-01,2019-01-01
1006,C-500,Acme Bakery,2015-02-02,
1007,C-400,Northwind Logistics,2016-10-01,2022-06-15
1008,C-200,Blue Harbor Foods,2018-01-01,
1009,C-100,Zenith Group,2020-01-01,
1010,C-400,Polaris Freight,2022-06-15,
