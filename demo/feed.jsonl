{"type":"feature","product":"coat","position_ms":0}
{"type":"feature","product":"tea","position_ms":60000}
{"type":"comment","viewer":"小红","position_ms":52000,"text":"多少钱？"}
{"type":"comment","viewer":"小红","position_ms":54000,"text":"多少钱啊主播"}
{"type":"comment","viewer":"阿明","position_ms":63000,"text":"多少钱"}
{"type":"comment","viewer":"老王","position_ms":64000,"text":"1号还有货吗"}
{"type":"comment","viewer":"阿明","position_ms":65000,"text":"是明前的吗？"}
{"type":"comment","viewer":"丽丽","position_ms":66000,"text":"龙井是明前的吗"}
{"type":"comment","viewer":"小红","position_ms":58000,"text":"尺码偏大吗"}
{"type":"comment","viewer":"老王","position_ms":67000,"text":"666"}
