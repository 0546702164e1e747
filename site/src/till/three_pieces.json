{"wheels":[[1,{"cheese":{"name":"Hillside Tomme","look":"alpine","price":30.00,"cost":18.00,"diameter":22},"round":2400,"used_earlier":0,"opening":1800,"uncut":1350,"pieces":[{"number":1,"grams":188,"wrapping":6,"is_counted":false,"is_weighed":false,"weighed_in":"grams"},{"number":2,"grams":262,"wrapping":6,"is_counted":false,"is_weighed":false,"weighed_in":"grams"}],"sold":0,"tasted":0,"trimmed":0,"difference":0,"is_counted":false,"next_piece":3}],[2,{"cheese":{"name":"Baby Swiss","look":"holes","price":26.00,"cost":15.00,"diameter":26},"round":4500,"used_earlier":0,"opening":3900,"uncut":3665,"pieces":[{"number":1,"grams":235,"wrapping":6,"is_counted":false,"is_weighed":false,"weighed_in":"grams"}],"sold":0,"tasted":0,"trimmed":0,"difference":0,"is_counted":false,"next_piece":2}],[3,{"cheese":{"name":"Red Barn Gouda","look":"waxed","price":28.00,"cost":16.50,"diameter":24},"round":3600,"used_earlier":0,"opening":3600,"uncut":2891,"pieces":[{"number":1,"grams":200,"wrapping":6,"is_counted":false,"is_weighed":false,"weighed_in":"grams"},{"number":2,"grams":300,"wrapping":6,"is_counted":false,"is_weighed":true,"weighed_in":"grams"},{"number":3,"grams":209,"wrapping":5,"is_counted":false,"is_weighed":true,"weighed_in":"pounds","pounds":0.460,"wrapping_pounds":0.010}],"sold":0,"tasted":0,"trimmed":0,"difference":0,"is_counted":false,"next_piece":4}],[4,{"cheese":{"name":"Creek Blue","look":"blue","price":42.00,"cost":26.00,"diameter":20},"round":2500,"used_earlier":0,"opening":1400,"uncut":1132,"pieces":[{"number":1,"grams":120,"wrapping":6,"is_counted":false,"is_weighed":false,"weighed_in":"grams"},{"number":2,"grams":148,"wrapping":6,"is_counted":false,"is_weighed":false,"weighed_in":"grams"}],"sold":0,"tasted":0,"trimmed":0,"difference":0,"is_counted":false,"next_piece":3}],[5,{"cheese":{"name":"Meadow Brie","look":"bloomy","price":36.00,"cost":21.00,"diameter":28},"round":1800,"used_earlier":0,"opening":1650,"uncut":1650,"pieces":[],"sold":0,"tasted":0,"trimmed":0,"difference":0,"is_counted":false,"next_piece":1}],[6,{"cheese":{"name":"Ashed Goat","look":"ashed","price":48.00,"cost":29.00,"diameter":16},"round":1200,"used_earlier":0,"opening":800,"uncut":800,"pieces":[],"sold":0,"tasted":0,"trimmed":0,"difference":0,"is_counted":false,"next_piece":1}]],"lines":[],"payments":[],"past":[{"closed_at":"2027-03-01T09:00:00.000252Z","report":{"accounts":[{"id":1,"cheese":{"name":"Hillside Tomme","look":"alpine","price":30.00,"cost":18.00,"diameter":22},"opening":1800,"sold":0,"tasted":0,"trimmed":0,"difference":0,"remaining":1800,"takings":0.00},{"id":2,"cheese":{"name":"Baby Swiss","look":"holes","price":26.00,"cost":15.00,"diameter":26},"opening":3900,"sold":0,"tasted":0,"trimmed":0,"difference":0,"remaining":3900,"takings":0.00},{"id":3,"cheese":{"name":"Red Barn Gouda","look":"waxed","price":28.00,"cost":16.50,"diameter":24},"opening":3600,"sold":0,"tasted":0,"trimmed":0,"difference":0,"remaining":3600,"takings":0.00},{"id":4,"cheese":{"name":"Creek Blue","look":"blue","price":42.00,"cost":26.00,"diameter":20},"opening":1400,"sold":0,"tasted":0,"trimmed":0,"difference":0,"remaining":1400,"takings":0.00},{"id":5,"cheese":{"name":"Meadow Brie","look":"bloomy","price":36.00,"cost":21.00,"diameter":28},"opening":1650,"sold":0,"tasted":0,"trimmed":0,"difference":0,"remaining":1650,"takings":0.00},{"id":6,"cheese":{"name":"Ashed Goat","look":"ashed","price":48.00,"cost":29.00,"diameter":16},"opening":800,"sold":0,"tasted":0,"trimmed":0,"difference":0,"remaining":800,"takings":0.00}],"customers":0,"cash":0.00,"card":0.00}}],"customer":2,"unit":"pounds","switches":1,"market":{"number":2,"is_reopened":false},"wrappings":{"paper":5,"tub":18,"paper_pounds":0.010},"next_id":7}