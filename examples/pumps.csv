date,event,device,slot,part,supplier,hours,reason,new_hours
2023-01-09,fit,PUMP-04,battery,V109,Volta,3500,,
2023-01-13,fit,PUMP-05,battery,V113,Volta,2207,,
2023-01-14,fit,PUMP-13,battery,A148,Acme,4850,,
2023-01-17,fit,PUMP-10,battery,A138,Acme,755,,
2023-01-20,fit,PUMP-03,battery,A107,Acme,1731,,
2023-01-24,fit,PUMP-02,battery,A105,Acme,4082,,
2023-01-26,fit,PUMP-11,battery,A142,Acme,180,,
2023-01-28,fit,PUMP-07,battery,A121,Acme,3446,,
2023-01-28,fit,PUMP-12,battery,A145,Acme,4019,,
2023-02-05,fit,PUMP-09,battery,V135,Volta,342,,
2023-02-06,fit,PUMP-06,battery,V117,Volta,1742,,
2023-02-07,fit,PUMP-01,battery,V101,Volta,4585,,
2023-02-15,fit,PUMP-14,battery,V152,Volta,3365,,
2023-02-17,fit,PUMP-08,battery,A133,Acme,5169,,
2023-06-04,remove,PUMP-07,battery,A121,,4522,failed,
2023-06-04,fit,PUMP-07,battery,A122,Acme,4522,,
2023-06-27,remove,PUMP-06,battery,V117,,2665,failed,
2023-06-27,fit,PUMP-06,battery,A118,Acme,2665,,
2023-08-31,remove,PUMP-11,battery,A142,,1550,failed,
2023-08-31,fit,PUMP-11,battery,A143,Acme,1550,,
2023-09-08,remove,PUMP-05,battery,V113,,3824,failed,
2023-09-08,fit,PUMP-05,battery,V114,Volta,3824,,
2023-09-20,remove,PUMP-09,battery,V135,,1519,failed,
2023-09-20,fit,PUMP-09,battery,A136,Acme,1519,,
2023-10-18,remove,PUMP-04,battery,V109,,5513,failed,
2023-10-18,fit,PUMP-04,battery,A110,Acme,5513,,
2023-10-29,remove,PUMP-07,battery,A122,,5797,failed,
2023-10-29,fit,PUMP-07,battery,V123,Volta,5797,,
2024-01-04,reading,PUMP-01,,,,6860,,
2024-01-04,reading,PUMP-02,,,,6666,,
2024-01-04,reading,PUMP-03,,,,3692,,
2024-01-04,reading,PUMP-04,,,,6053,,
2024-01-04,reading,PUMP-05,,,,4614,,
2024-01-04,reading,PUMP-06,,,,3891,,
2024-01-04,reading,PUMP-07,,,,6434,,
2024-01-04,reading,PUMP-08,,,,7269,,
2024-01-04,reading,PUMP-09,,,,2056,,
2024-01-04,reading,PUMP-10,,,,3616,,
2024-01-04,reading,PUMP-11,,,,2369,,
2024-01-04,reading,PUMP-12,,,,5913,,
2024-01-04,reading,PUMP-13,,,,7706,,
2024-01-04,reading,PUMP-14,,,,5262,,
2024-02-17,remove,PUMP-01,battery,V101,,7172,failed,
2024-02-17,fit,PUMP-01,battery,A102,Acme,7172,,
2024-02-22,remove,PUMP-07,battery,V123,,6875,failed,
2024-02-22,fit,PUMP-07,battery,A124,Acme,6875,,
2024-03-09,remove,PUMP-13,battery,A148,,8225,failed,
2024-03-09,fit,PUMP-13,battery,A149,Acme,8225,,
2024-03-21,remove,PUMP-05,battery,V114,,5123,failed,
2024-03-21,fit,PUMP-05,battery,V115,Volta,5123,,
2024-03-28,remove,PUMP-07,battery,A124,,7197,failed,
2024-03-28,fit,PUMP-07,battery,A125,Acme,7197,,
2024-05-22,remove,PUMP-10,battery,A138,,4776,precaution,
2024-05-22,fit,PUMP-10,battery,A139,Acme,4776,,
2024-08-06,remove,PUMP-02,battery,A105,,8341,failed,
2024-08-06,fit,PUMP-02,battery,A106,Acme,8341,,
2024-09-04,fit,PUMP-14,battery,A153,Acme,6697,,
2024-10-01,meter,PUMP-03,,,,5200,,0
2024-10-24,remove,PUMP-07,battery,A125,,9088,failed,
2024-10-24,fit,PUMP-07,battery,A126,Acme,9088,,
2024-11-02,remove,PUMP-01,battery,A102,,8892,failed,
2024-11-02,fit,PUMP-01,battery,V103,Volta,8892,,
2024-12-29,reading,PUMP-01,,,,9278,,
2024-12-29,reading,PUMP-02,,,,9464,,
2024-12-29,reading,PUMP-03,,,,498,,
2024-12-29,reading,PUMP-04,,,,8539,,
2024-12-29,reading,PUMP-05,,,,6999,,
2024-12-29,reading,PUMP-06,,,,6168,,
2024-12-29,reading,PUMP-07,,,,9671,,
2024-12-29,reading,PUMP-08,,,,9577,,
2024-12-29,reading,PUMP-09,,,,3848,,
2024-12-29,reading,PUMP-10,,,,6634,,
2024-12-29,reading,PUMP-11,,,,4676,,
2024-12-29,reading,PUMP-12,,,,7963,,
2024-12-29,reading,PUMP-13,,,,10669,,
2024-12-29,reading,PUMP-14,,,,7391,,
2025-03-14,remove,PUMP-06,battery,A118,,6645,failed,
2025-03-14,fit,PUMP-06,battery,V119,Volta,6645,,
2025-04-28,remove,PUMP-04,battery,A110,,9398,precaution,
2025-04-28,fit,PUMP-04,battery,A111,Acme,9398,,
2025-05-02,remove,PUMP-12,battery,A145,,8646,precaution,
2025-05-02,fit,PUMP-12,battery,A146,Acme,8646,,
2025-05-11,remove,PUMP-07,battery,A126,,10881,failed,
2025-05-11,fit,PUMP-07,battery,A127,Acme,10881,,
2025-06-13,meter,PUMP-09,,,,4703,,0
2025-06-29,remove,PUMP-10,battery,A139,,8150,precaution,
2025-06-29,fit,PUMP-10,battery,A140,Acme,8150,,
2025-07-23,remove,PUMP-13,battery,A149,,12353,failed,
2025-07-23,fit,PUMP-13,battery,V150,Volta,12353,,
2025-09-07,remove,PUMP-08,battery,A133,,11191,precaution,
2025-09-07,fit,PUMP-08,battery,V134,Volta,11191,,
2025-09-09,remove,PUMP-05,battery,V115,,8712,failed,
2025-09-09,fit,PUMP-05,battery,A116,Acme,8712,,
2025-09-30,remove,PUMP-07,battery,A127,,12172,failed,
2025-09-30,fit,PUMP-07,battery,A128,Acme,12172,,
2025-12-01,remove,PUMP-01,battery,V103,,11585,failed,
2025-12-01,fit,PUMP-01,battery,V104,Volta,11585,,
2025-12-22,remove,PUMP-11,battery,A143,,7047,failed,
2025-12-22,fit,PUMP-11,battery,A144,Acme,7047,,
2025-12-24,reading,PUMP-01,,,,11724,,
2025-12-24,reading,PUMP-02,,,,12235,,
2025-12-24,reading,PUMP-03,,,,2512,,
2025-12-24,reading,PUMP-04,,,,11137,,
2025-12-24,reading,PUMP-05,,,,9411,,
2025-12-24,reading,PUMP-06,,,,8474,,
2025-12-24,reading,PUMP-07,,,,12948,,
2025-12-24,reading,PUMP-08,,,,11855,,
2025-12-24,reading,PUMP-09,,,,1001,,
2025-12-24,reading,PUMP-10,,,,9649,,
2025-12-24,reading,PUMP-11,,,,7061,,
2025-12-24,reading,PUMP-12,,,,9992,,
2025-12-24,reading,PUMP-13,,,,13586,,
2025-12-24,reading,PUMP-14,,,,9448,,
2026-02-18,remove,PUMP-07,battery,A128,,13495,failed,
2026-02-18,fit,PUMP-07,battery,V129,Volta,13495,,
2026-04-06,remove,PUMP-07,battery,V129,,13928,failed,
2026-04-06,fit,PUMP-07,battery,V130,Volta,13928,,
2026-04-23,remove,PUMP-10,battery,A140,,10602,failed,
2026-04-23,fit,PUMP-10,battery,V141,Volta,10602,,
2026-04-25,remove,PUMP-09,battery,A136,,1596,failed,
2026-04-25,fit,PUMP-09,battery,A137,Acme,1596,,
2026-05-26,remove,PUMP-03,battery,A107,,3376,failed,
2026-05-26,fit,PUMP-03,battery,V108,Volta,3376,,
2026-06-15,remove,PUMP-14,battery,A153,,10455,failed,
2026-06-15,fit,PUMP-14,battery,V154,Volta,10455,,
2026-07-01,remove,PUMP-06,battery,V119,,9689,failed,
2026-07-01,fit,PUMP-06,battery,V120,Volta,9689,,
2026-07-01,remove,PUMP-13,battery,V150,,15092,failed,
2026-07-01,fit,PUMP-13,battery,V151,Volta,15092,,
2026-07-09,remove,PUMP-07,battery,V130,,14742,failed,
2026-07-09,fit,PUMP-07,battery,A131,Acme,14742,,
2026-08-16,remove,PUMP-04,battery,A111,,12821,failed,
2026-08-16,fit,PUMP-04,battery,A112,Acme,12821,,
2026-11-17,remove,PUMP-07,battery,A131,,15928,failed,
2026-11-17,fit,PUMP-07,battery,V132,Volta,15928,,
2026-12-01,remove,PUMP-12,battery,A146,,11942,failed,
2026-12-01,fit,PUMP-12,battery,A147,Acme,11942,,
2026-12-19,reading,PUMP-01,,,,14208,,
2026-12-19,reading,PUMP-02,,,,14948,,
2026-12-19,reading,PUMP-03,,,,4528,,
2026-12-19,reading,PUMP-04,,,,13702,,
2026-12-19,reading,PUMP-05,,,,11799,,
2026-12-19,reading,PUMP-06,,,,10793,,
2026-12-19,reading,PUMP-07,,,,16200,,
2026-12-19,reading,PUMP-08,,,,14230,,
2026-12-19,reading,PUMP-09,,,,2817,,
2026-12-19,reading,PUMP-10,,,,12626,,
2026-12-19,reading,PUMP-11,,,,9353,,
2026-12-19,reading,PUMP-12,,,,12042,,
2026-12-19,reading,PUMP-13,,,,16467,,
2026-12-19,reading,PUMP-14,,,,11567,,
2026-12-21,fit,PUMP-13,battery,A147,,16480,,
2026-12-22,fit,PUMP-12,battery,A155,Acme,12060,,
2027-01-04,reading,PUMP-13,,,,16575,,
