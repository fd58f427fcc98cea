{"type":"offer","seller":"FonMax","model":"iPhone 13","storage_gb":128,"grade":"like_new","price":1499}
{"type":"offer","seller":"TaniGSM","model":"iPhone 13","storage_gb":128,"grade":"like_new","price":1250}
{"type":"offer","seller":"FonMax","model":"iPhone 13","storage_gb":128,"grade":"like_new","price":1290}
{"type":"withdrawal","seller":"TaniGSM","model":"iPhone 13","storage_gb":128,"grade":"like_new"}
{"type":"offer","seller":"FonMax","model":"iPhone 13","storage_gb":256,"grade":"good","price":1598}
{"type":"offer","seller":"TaniGSM","model":"Galaxy S22","storage_gb":128,"grade":"good","price":899}
