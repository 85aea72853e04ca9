Tag,Name,Sex,Born,Sire,Dam,Founder,Active,Doses,Planned bull
IT0301,Nerone,bull,2003-04-12,,,yes,no,,
IT0402,Vesuvio,bull,2004-09-03,,,yes,no,,
IT0503,Tiberio,bull,2005-02-21,,,yes,no,,
IT0604,Aurora,cow,2006-03-08,,,yes,no,,
IT0605,Bruna,cow,2006-07-19,,,yes,no,,
IT0606,Carmela,cow,2006-10-02,,,yes,no,,
IT0707,Diana,cow,2007-01-27,,,yes,no,,
IT0708,Elvira,cow,2007-05-14,,,yes,no,,
IT0909,Gemma,cow,2009-08-22,IT0301,IT0604,no,no,,
IT0910,Ilaria,cow,2009-11-05,IT0402,IT0605,no,no,,
IT1011,Lucia,cow,2010-02-17,IT0503,IT0606,no,no,,
IT1012,Marina,cow,2010-06-30,IT0402,IT0707,no,no,,
IT1013,Nina,cow,2010-09-11,IT0503,IT0708,no,no,,
IT1014,Ciclope,bull,2010-12-01,,,yes,no,,
IT1115,Sansone,bull,2011-10-09,IT0301,IT0707,no,no,,
IT1216,Ombra,cow,2012-12-13,IT0402,IT0909,no,no,,
IT1317,Perla,cow,2013-03-25,IT0301,IT0910,no,no,,
IT1318,Sirena,cow,2013-08-07,IT0503,IT1012,no,no,,
IT1419,Tosca,cow,2014-01-18,IT1014,IT1013,no,no,,
IT1420,Regina,cow,2014-10-29,IT1115,IT1011,no,no,,
IT1545,Fortuna,cow,2015-02-11,,,yes,no,,
IT1521,Golia,bull,2015-04-06,IT0301,IT1013,no,no,,
IT1522,Viola,cow,2015-09-16,IT0402,IT1011,no,yes,,
IT1646,Letizia,cow,2016-01-20,,,yes,no,,
IT1623,Zaira,cow,2016-05-23,,,no,yes,,
IT1647,Giada,cow,2016-11-03,,,yes,no,,
IT1724,Ulisse,bull,2017-02-10,,,yes,yes,3,
IT1725,Bianca,cow,2017-06-04,IT1014,IT1317,no,yes,,IT2238
IT1726,Cometa,cow,2017-11-20,IT1014,IT1420,no,yes,,
IT1827,Dalia,cow,2018-03-15,IT1521,IT1318,no,yes,,
IT1828,Alba,cow,2018-08-28,IT1521,IT1216,no,yes,,
IT1929,Edera,cow,2019-02-09,IT1115,IT1419,no,yes,,
IT1930,Fiamma,cow,2019-07-21,IT1521,IT1623,no,yes,,
IT1931,Orlando,bull,2019-10-12,IT1014,IT1318,no,yes,2,
IT2032,Vulcano,bull,2020-04-26,IT0301,IT1545,no,yes,5,
IT2033,Masaniello,bull,2020-09-08,IT1521,IT1646,no,yes,3,
IT2134,Brigante,bull,2021-01-15,IT0402,,no,yes,2,
IT2135,Ginestra,cow,2021-03-02,IT1115,IT1725,no,yes,,
IT2136,Isotta,cow,2021-06-17,IT1521,IT1726,no,yes,,
IT2137,Luna,cow,2021-10-24,IT1724,IT1828,no,yes,,IT2032
IT2238,Tuono,bull,2022-01-30,IT0301,IT1647,no,yes,4,
IT2239,Mora,cow,2022-04-11,IT1014,IT1623,no,yes,,
IT2240,Nuvola,cow,2022-08-05,IT1724,IT1827,no,yes,,
IT2341,Ortensia,cow,2023-05-19,IT2032,IT1828,no,yes,,
IT2342,Primula,cow,2023-09-27,IT1115,IT1726,no,yes,,IT1724
IT2443,Rugiada,cow,2024-03-14,IT2033,IT1929,no,yes,,
IT2544,Stella,cow,2025-02-06,IT0301,IT2137,no,yes,,
