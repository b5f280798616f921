place|state|start|asleep|leave|ready|predicted|actual|verdict|cause
cluster|off|250|290|16000|16060|999500|15750|right|frame
core 0|off|100|250|16060|16310|999900|15900|too deep|frame
cluster|off|16560|16600|32000|32060|983190|15440|right|frame
core 0|off|16410|16560|32060|32310|983590|15590|too deep|frame
cluster|off|32560|32600|48000|48060|848222|15440|right|frame
core 0|off|32410|32560|48060|48310|848590|15590|too deep|frame
cluster|off|48560|48600|64000|64060|731874|15440|right|frame
core 0|off|48410|48560|64060|64310|732215|15590|too deep|frame
cluster|off|64560|64600|80000|80060|631601|15440|right|frame
core 0|off|64410|64560|80060|80310|631919|15590|too deep|frame
cluster|off|80560|80600|96000|96060|545202|15440|right|frame
core 0|off|80410|80560|96060|96310|545499|15590|too deep|frame
cluster|off|96560|96600|112000|112060|470775|15440|right|frame
core 0|off|96410|96560|112060|112310|471054|15590|too deep|frame
cluster|off|112560|112600|128000|128060|406674|15440|right|frame
core 0|off|112410|112560|128060|128310|406937|15590|too deep|frame
cluster|off|128560|128600|144000|144060|351481|15440|right|frame
core 0|off|128410|128560|144060|144310|351729|15590|too deep|frame
cluster|off|144560|144600|160000|160060|303976|15440|right|frame
core 0|off|144410|144560|160060|160310|304212|15590|too deep|frame
cluster|off|160560|160600|176000|176060|263096|15440|right|frame
core 0|off|160410|160560|176060|176310|263321|15590|too deep|frame
cluster|off|176560|176600|192000|192060|227928|15440|right|frame
core 0|off|176410|176560|192060|192310|228144|15590|too deep|frame
cluster|off|192560|192600|208000|208060|197685|15440|right|frame
core 0|off|192410|192560|208060|208310|197892|15590|too deep|frame
cluster|off|208560|208600|224000|224060|171677|15440|right|frame
core 0|off|208410|208560|224060|224310|171877|15590|too deep|frame
cluster|off|224560|224600|240000|240060|149326|15440|right|frame
core 0|off|224410|224560|240060|240310|149521|15590|too deep|frame
cluster|off|240560|240600|256000|256060|130119|15440|right|frame
core 0|off|240410|240560|256060|256310|130308|15590|too deep|frame
cluster|off|256560|256600|272000|272060|113616|15440|right|frame
core 0|off|256410|256560|272060|272310|113800|15590|too deep|frame
cluster|off|272560|272600|288000|288060|99446|15440|right|frame
core 0|off|272410|272560|288060|288310|99626|15590|too deep|frame
cluster|off|288560|288600|304000|304060|87292|15440|right|frame
core 0|off|288410|288560|304060|304310|87467|15590|too deep|frame
cluster|off|304560|304600|320000|320060|76864|15440|right|frame
core 0|off|304410|304560|320060|320310|77037|15590|too deep|frame
cluster|off|320560|320600|336000|336060|67914|15440|right|frame
core 0|off|320410|320560|336060|336310|68084|15590|too deep|frame
cluster|off|336560|336600|352000|352060|60244|15440|right|frame
core 0|off|336410|336560|352060|352310|60411|15590|too deep|frame
cluster|off|352560|352600|368000|368060|53672|15440|right|frame
core 0|off|352410|352560|368060|368310|53837|15590|too deep|frame
cluster|off|368560|368600|384000|384060|48043|15440|right|frame
core 0|off|368410|368560|384060|384310|48206|15590|too deep|frame
cluster|off|384560|384600|400000|400060|43224|15440|right|frame
core 0|off|384410|384560|400060|400310|43386|15590|too deep|frame
cluster|off|400560|400600|416000|416060|39098|15440|right|frame
core 0|off|400410|400560|416060|416310|39258|15590|too deep|frame
cluster|off|416560|416600|432000|432060|35574|15440|right|frame
core 0|off|416410|416560|432060|432310|35733|15590|too deep|frame
cluster|off|432560|432600|448000|448060|32556|15440|right|frame
core 0|off|432410|432560|448060|448310|32714|15590|too deep|frame
cluster|off|448560|448600|464000|464060|29975|15440|right|frame
core 0|off|448410|448560|464060|464310|30132|15590|too deep|frame
cluster|off|464560|464600|480000|480060|27773|15440|right|frame
core 0|off|464410|464560|480060|480310|27929|15590|too deep|frame
cluster|off|480560|480600|496000|496060|25894|15440|right|frame
core 0|off|480410|480560|496060|496310|26049|15590|too deep|frame
cluster|off|496560|496600|512000|512060|24297|15440|right|frame
core 0|off|496410|496560|512060|512310|24452|15590|too deep|frame
cluster|off|512560|512600|528000|528060|22934|15440|right|frame
core 0|off|512410|512560|528060|528310|23088|15590|too deep|frame
cluster|off|528430|528470|544000|544060|16443|15570|right|frame
core 0|retain|528410|528430|544060|544100|21922|15590|right|frame
cluster|off|544220|544260|560000|560060|16286|15780|right|frame
core 0|retain|544200|544220|560060|560100|20937|15800|right|frame
cluster|off|560220|560260|576000|576060|16188|15780|right|frame
core 0|retain|560200|560220|576060|576100|20122|15800|right|frame
cluster|off|576220|576260|592000|592060|16112|15780|right|frame
core 0|retain|576200|576220|592060|592100|19433|15800|right|frame
cluster|off|592220|592260|608000|608060|16051|15780|right|frame
core 0|retain|592200|592220|608060|608100|18844|15800|right|frame
cluster|off|608220|608260|624000|624060|16002|15780|right|frame
core 0|retain|608200|608220|624060|624100|18347|15800|right|frame
cluster|off|624220|624260|640000|640060|15964|15780|right|frame
core 0|retain|624200|624220|640060|640100|17925|15800|right|frame
cluster|off|640220|640260|656000|656060|15933|15780|right|frame
core 0|retain|640200|640220|656060|656100|17572|15800|right|frame
cluster|off|656220|656260|672000|672060|15908|15780|right|frame
core 0|retain|656200|656220|672060|672100|17272|15800|right|frame
cluster|off|672220|672260|688000|688060|15888|15780|right|frame
core 0|retain|672200|672220|688060|688100|17021|15800|right|frame
cluster|off|688220|688260|755340|755400|15872|67180|right|(governor)
core 0|retain|688200|688220|755400|755440|16810|67240|too light|(governor)
cluster|off|755590|755630|999690|999750|215609|244160|right|(end)
core 0|off|755440|755590|999750|1000000|215978|244560|right|(end)
