place|state|start|asleep|leave|ready|predicted|actual|verdict
cluster|quick|0|0|2|2|200|2|right
core 0|gate|0|0|2|2|200|2|right
cluster|quick|2|2|4|4|198|2|right
core 0|gate|2|2|4|4|198|2|right
cluster|quick|4|4|6|6|172|2|right
core 0|gate|4|4|6|6|172|2|right
cluster|quick|6|6|8|8|149|2|right
core 0|gate|6|6|8|8|149|2|right
cluster|quick|8|8|10|10|130|2|right
core 0|gate|8|8|10|10|130|2|right
cluster|quick|10|10|12|12|113|2|right
core 0|gate|10|10|12|12|113|2|right
cluster|quick|12|12|14|14|98|2|right
core 0|gate|12|12|14|14|98|2|right
cluster|quick|14|14|16|16|85|2|right
core 0|gate|14|14|16|16|85|2|right
cluster|quick|16|16|18|18|74|2|right
core 0|gate|16|16|18|18|74|2|right
cluster|quick|18|18|20|20|64|2|right
core 0|gate|18|18|20|20|64|2|right
cluster|quick|20|20|22|22|56|2|right
core 0|gate|20|20|22|22|56|2|right
cluster|quick|22|22|24|24|49|2|right
core 0|gate|22|22|24|24|49|2|right
cluster|quick|24|24|26|26|43|2|right
core 0|gate|24|24|26|26|43|2|right
cluster|quick|26|26|28|28|37|2|right
core 0|gate|26|26|28|28|37|2|right
cluster|slow|28|37|37|38|11|2|too light
core 0|gate|28|28|38|38|32|2|right
cluster|slow|38|47|47|48|10|2|too light
core 0|gate|38|38|48|48|27|2|right
cluster|slow|48|57|57|58|9|2|too light
core 0|gate|48|48|58|58|23|2|right
cluster|slow|58|67|67|68|8|2|too light
core 0|gate|58|58|68|68|19|2|right
cluster|slow|68|77|77|78|8|2|too light
core 0|gate|68|68|78|78|16|2|right
cluster|quick|78|78|80|80|13|2|right
core 0|gate|78|78|80|80|13|2|right
cluster|slow|80|89|89|90|12|2|too light
core 0|gate|80|80|90|90|12|2|right
cluster|slow|90|99|99|100|10|2|too light
core 0|gate|90|90|100|100|10|2|right
cluster|slow|100|109|109|110|8|2|too light
core 0|gate|100|100|110|110|8|2|right
cluster|quick|110|110|112|112|7|2|right
core 0|gate|110|110|112|112|7|2|right
cluster|quick|112|112|114|114|6|2|right
core 0|gate|112|112|114|114|6|2|right
cluster|quick|114|114|116|116|6|2|right
core 0|gate|114|114|116|116|6|2|right
cluster|quick|116|116|118|118|5|2|right
core 0|gate|116|116|118|118|5|2|right
cluster|quick|118|118|120|120|5|2|right
core 0|gate|118|118|120|120|5|2|right
cluster|quick|120|120|122|122|5|2|right
core 0|gate|120|120|122|122|5|2|right
cluster|quick|122|122|124|124|4|2|right
core 0|gate|122|122|124|124|4|2|right
cluster|quick|124|124|126|126|4|2|right
core 0|gate|124|124|126|126|4|2|right
cluster|quick|126|126|128|128|4|2|right
core 0|gate|126|126|128|128|4|2|right
cluster|quick|128|128|130|130|4|2|right
core 0|gate|128|128|130|130|4|2|right
cluster|quick|130|130|132|132|3|2|right
core 0|gate|130|130|132|132|3|2|right
cluster|quick|132|132|134|134|3|2|right
core 0|gate|132|132|134|134|3|2|right
cluster|quick|134|134|136|136|3|2|right
core 0|gate|134|134|136|136|3|2|right
cluster|quick|136|136|138|138|3|2|right
core 0|gate|136|136|138|138|3|2|right
cluster|quick|138|138|140|140|3|2|right
core 0|gate|138|138|140|140|3|2|right
cluster|quick|140|140|142|142|3|2|right
core 0|gate|140|140|142|142|3|2|right
cluster|quick|142|142|144|144|3|2|right
core 0|gate|142|142|144|144|3|2|right
cluster|quick|144|144|146|146|3|2|right
core 0|gate|144|144|146|146|3|2|right
cluster|quick|146|146|148|148|3|2|right
core 0|gate|146|146|148|148|3|2|right
cluster|quick|148|148|150|150|3|2|right
core 0|gate|148|148|150|150|3|2|right
cluster|quick|150|150|152|152|3|2|right
core 0|gate|150|150|152|152|3|2|right
cluster|quick|152|152|154|154|3|2|right
core 0|gate|152|152|154|154|3|2|right
cluster|quick|154|154|156|156|3|2|right
core 0|gate|154|154|156|156|3|2|right
cluster|quick|156|156|158|158|3|2|right
core 0|gate|156|156|158|158|3|2|right
cluster|quick|158|158|160|160|3|2|right
core 0|gate|158|158|160|160|3|2|right
cluster|quick|160|160|162|162|3|2|right
core 0|gate|160|160|162|162|3|2|right
cluster|quick|162|162|164|164|3|2|right
core 0|gate|162|162|164|164|3|2|right
cluster|quick|164|164|166|166|3|2|right
core 0|gate|164|164|166|166|3|2|right
cluster|quick|166|166|168|168|3|2|right
core 0|gate|166|166|168|168|3|2|right
cluster|quick|168|168|170|170|3|2|right
core 0|gate|168|168|170|170|3|2|right
cluster|quick|170|170|172|172|3|2|right
core 0|gate|170|170|172|172|3|2|right
cluster|quick|172|172|174|174|3|2|right
core 0|gate|172|172|174|174|3|2|right
cluster|quick|174|174|176|176|3|2|right
core 0|gate|174|174|176|176|3|2|right
cluster|quick|176|176|178|178|3|2|right
core 0|gate|176|176|178|178|3|2|right
cluster|quick|178|178|180|180|3|2|right
core 0|gate|178|178|180|180|3|2|right
cluster|quick|180|180|182|182|3|2|right
core 0|gate|180|180|182|182|3|2|right
cluster|quick|182|182|184|184|3|2|right
core 0|gate|182|182|184|184|3|2|right
cluster|quick|184|184|186|186|3|2|right
core 0|gate|184|184|186|186|3|2|right
cluster|quick|186|186|188|188|3|2|right
core 0|gate|186|186|188|188|3|2|right
cluster|quick|188|188|190|190|3|2|right
core 0|gate|188|188|190|190|3|2|right
cluster|quick|190|190|192|192|3|2|right
core 0|gate|190|190|192|192|3|2|right
cluster|quick|192|192|194|194|3|2|right
core 0|gate|192|192|194|194|3|2|right
cluster|quick|194|194|196|196|3|2|right
core 0|gate|194|194|196|196|3|2|right
cluster|quick|196|196|198|198|3|2|right
core 0|gate|196|196|198|198|3|2|right
cluster|quick|198|198|200|200|2|2|right
core 0|gate|198|198|200|200|2|2|right
