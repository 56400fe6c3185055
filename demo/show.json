{
  "products": [
    {
      "id": "coat",
      "name": "羊毛大衣",
      "keywords": ["1号", "一号", "大衣"],
      "facts": {"price": "直播价399元", "shipping": "48小时内发货，全国包邮"}
    },
    {
      "id": "tea",
      "name": "西湖龙井",
      "keywords": ["2号", "二号", "龙井", "茶叶"],
      "facts": {"price": "128元一罐"}
    },
    {
      "id": "kettle",
      "name": "恒温水壶",
      "keywords": ["11号", "十一号", "水壶"]
    }
  ],
  "topics": [
    {"name": "price", "keywords": ["多少钱", "什么价", "几块"]},
    {"name": "stock", "keywords": ["有货", "库存", "还有吗", "卖完"]},
    {"name": "shipping", "keywords": ["发货", "包邮", "快递"]},
    {"name": "size", "keywords": ["尺码", "多大", "XL"]}
  ]
}
