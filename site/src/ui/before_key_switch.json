{"species":[{"id":1,"name":"Whimbrel","latin":"Numenius phaeopus","build":"shorebird","recorded":{"length":{"range":{"low":430,"high":460}},"wingspan":{"range":{"low":760,"high":890}},"bill_length":{"range":{"low":750,"high":1000}},"bill_shape":{"words":["downcurved"]},"bill_color":{"words":["black","brown"]},"leg_color":{"words":["gray"]},"crown_color":{"words":["brown"]},"face":{"words":["eyebrow"]},"cheek_color":{"words":["buff"]},"throat_color":{"words":["white","buff"]},"breast_color":{"words":["buff"]},"breast_pattern":{"words":["streaked"]},"back_color":{"words":["brown"]},"wing_pattern":{"words":["spotted"]},"tail_shape":{"words":["square"]},"head_shape":{"words":["rounded"]}},"year":["absent","absent","absent","common","common","scarce","common","common","common","scarce","absent","absent"],"main_name":"adult","other_plumages":[]},{"id":2,"name":"Marbled Godwit","latin":"Limosa fedoa","build":"shorebird","recorded":{"length":{"range":{"low":420,"high":480}},"wingspan":{"range":{"low":700,"high":880}},"bill_length":{"range":{"low":820,"high":1300}},"bill_shape":{"words":["upturned"]},"bill_color":{"words":["pink","orange"]},"leg_color":{"words":["gray","black"]},"crown_color":{"words":["brown"]},"face":{"words":["eyebrow","plain"]},"cheek_color":{"words":["buff"]},"throat_color":{"words":["buff","white"]},"breast_color":{"words":["buff"]},"breast_pattern":{"words":["barred","plain"]},"back_color":{"words":["brown"]},"wing_pattern":{"words":["spotted"]},"tail_shape":{"words":["square"]},"head_shape":{"words":["rounded"]}},"year":["scarce","scarce","scarce","scarce","absent","absent","scarce","common","common","common","scarce","scarce"],"main_name":"adult","other_plumages":[]},{"id":3,"name":"Willet","latin":"Tringa semipalmata","build":"shorebird","recorded":{"length":{"range":{"low":330,"high":410}},"wingspan":{"range":{"low":600,"high":700}},"bill_length":{"range":{"low":500,"high":670}},"bill_shape":{"words":["straight"]},"bill_color":{"words":["gray","black"]},"leg_color":{"words":["gray"]},"crown_color":{"words":["gray","brown"]},"face":{"words":["eye ring"]},"cheek_color":{"words":["gray"]},"throat_color":{"words":["white"]},"breast_color":{"words":["white","gray","buff"]},"breast_pattern":{"words":["plain","barred"]},"back_color":{"words":["gray","brown"]},"wing_pattern":{"words":["plain","spotted"]},"tail_shape":{"words":["square"]},"head_shape":{"words":["rounded"]}},"year":["scarce","scarce","scarce","common","common","common","common","common","common","scarce","scarce","scarce"],"main_name":"adult","other_plumages":[]},{"id":4,"name":"Greater Yellowlegs","latin":"Tringa melanoleuca","build":"shorebird","recorded":{"length":{"range":{"low":290,"high":330}},"wingspan":{"range":{"low":600,"high":740}},"bill_length":{"range":{"low":500,"high":610}},"bill_shape":{"words":["straight","upturned"]},"bill_color":{"words":["black","gray"]},"leg_color":{"words":["yellow"]},"crown_color":{"words":["gray","brown"]},"face":{"words":["eye ring"]},"cheek_color":{"words":["gray"]},"throat_color":{"words":["white"]},"breast_color":{"words":["white"]},"breast_pattern":{"words":["streaked","barred"]},"back_color":{"words":["gray","brown"]},"wing_pattern":{"words":["spotted"]},"tail_shape":{"words":["square"]},"head_shape":{"words":["rounded"]}},"year":["scarce","scarce","common","common","common","scarce","common","common","common","common","common","scarce"],"main_name":"adult","other_plumages":[]},{"id":5,"name":"Lesser Yellowlegs","latin":"Tringa flavipes","build":"shorebird","recorded":{"length":{"range":{"low":230,"high":270}},"wingspan":{"range":{"low":590,"high":640}},"bill_length":{"range":{"low":320,"high":400}},"bill_shape":{"words":["straight"]},"bill_color":{"words":["black"]},"leg_color":{"words":["yellow"]},"crown_color":{"words":["gray","brown"]},"face":{"words":["eye ring"]},"cheek_color":{"words":["gray"]},"throat_color":{"words":["white"]},"breast_color":{"words":["white"]},"breast_pattern":{"words":["streaked"]},"back_color":{"words":["gray","brown"]},"wing_pattern":{"words":["spotted"]},"tail_shape":{"words":["square"]},"head_shape":{"words":["rounded"]}},"year":["absent","absent","scarce","common","common","scarce","common","common","common","common","scarce","absent"],"main_name":"adult","other_plumages":[]},{"id":6,"name":"Long-billed Curlew","latin":"Numenius americanus","build":"shorebird","recorded":{"length":{"range":{"low":500,"high":650}},"wingspan":{"range":{"low":620,"high":900}},"bill_length":{"range":{"low":1130,"high":2190}},"bill_shape":{"words":["downcurved"]},"bill_color":{"words":["brown","black"]},"leg_color":{"words":["gray"]},"crown_color":{"words":["brown"]},"face":{"words":["plain"]},"cheek_color":{"words":["buff"]},"throat_color":{"words":["buff","white"]},"breast_color":{"words":["buff"]},"breast_pattern":{"words":["streaked","plain"]},"back_color":{"words":["brown"]},"wing_pattern":{"words":["spotted"]},"tail_shape":{"words":["square"]},"head_shape":{"words":["rounded"]}},"year":["absent","absent","absent","absent","absent","absent","absent","absent","absent","absent","absent","absent"],"main_name":"adult","other_plumages":[]},{"id":7,"name":"Great Egret","latin":"Ardea alba","build":"heron","recorded":{"length":{"range":{"low":940,"high":1040}},"wingspan":{"range":{"low":1310,"high":1450}},"bill_length":{"range":{"low":1050,"high":1250}},"bill_shape":{"words":["dagger"]},"bill_color":{"words":["yellow","orange"]},"leg_color":{"words":["black"]},"crown_color":{"words":["white"]},"face":{"words":["plain"]},"cheek_color":{"words":["white"]},"throat_color":{"words":["white"]},"breast_color":{"words":["white"]},"breast_pattern":{"words":["plain"]},"back_color":{"words":["white"]},"wing_pattern":{"words":["plain"]},"tail_shape":{"words":["square"]},"head_shape":{"words":["rounded"]}},"year":["scarce","scarce","common","common","common","common","common","common","common","common","scarce","scarce"],"main_name":"adult","other_plumages":[]},{"id":8,"name":"Snowy Egret","latin":"Egretta thula","build":"heron","recorded":{"length":{"range":{"low":560,"high":660}},"wingspan":{"range":{"low":950,"high":1050}},"bill_length":{"range":{"low":750,"high":900}},"bill_shape":{"words":["dagger"]},"bill_color":{"words":["black"]},"leg_color":{"words":["black","olive"]},"crown_color":{"words":["white"]},"face":{"words":["plain"]},"cheek_color":{"words":["white"]},"throat_color":{"words":["white"]},"breast_color":{"words":["white"]},"breast_pattern":{"words":["plain"]},"back_color":{"words":["white"]},"wing_pattern":{"words":["plain"]},"tail_shape":{"words":["square"]},"head_shape":{"words":["crested","rounded"]}},"year":["absent","absent","scarce","common","common","common","common","common","common","common","scarce","absent"],"main_name":"adult","other_plumages":[]},{"id":9,"name":"Cattle Egret","latin":"Ardea ibis","build":"heron","recorded":{"length":{"range":{"low":460,"high":560}},"wingspan":{"range":{"low":880,"high":960}},"bill_length":{"range":{"low":520,"high":600}},"bill_shape":{"words":["dagger"]},"bill_color":{"words":["yellow","orange"]},"leg_color":{"words":["yellow","black"]},"crown_color":{"words":["buff","white"]},"face":{"words":["plain"]},"cheek_color":{"words":["white"]},"throat_color":{"words":["white"]},"breast_color":{"words":["white","buff"]},"breast_pattern":{"words":["plain"]},"back_color":{"words":["white","buff"]},"wing_pattern":{"words":["plain"]},"tail_shape":{"words":["square"]},"head_shape":{"words":["rounded"]}},"year":["absent","absent","absent","scarce","common","common","common","common","common","scarce","absent","absent"],"main_name":"adult","other_plumages":[]},{"id":10,"name":"Downy Woodpecker","latin":"Dryobates pubescens","build":"woodpecker","recorded":{"length":{"range":{"low":140,"high":180}},"wingspan":{"range":{"low":250,"high":300}},"bill_length":{"range":{"low":140,"high":180}},"bill_shape":{"words":["dagger"]},"bill_color":{"words":["black","gray"]},"leg_color":{"words":["gray"]},"crown_color":{"words":["black"]},"face":{"words":["mask"]},"cheek_color":{"words":["white"]},"throat_color":{"words":["white"]},"breast_color":{"words":["white"]},"breast_pattern":{"words":["plain"]},"back_color":{"words":["black","white"]},"wing_pattern":{"words":["spotted"]},"tail_shape":{"words":["pointed"]},"head_shape":{"words":["rounded"]}},"year":["common","common","common","common","common","common","common","common","common","common","common","common"],"main_name":"adult","other_plumages":[]},{"id":11,"name":"Hairy Woodpecker","latin":"Dryobates villosus","build":"woodpecker","recorded":{"length":{"range":{"low":180,"high":260}},"wingspan":{"range":{"low":330,"high":410}},"bill_length":{"range":{"low":260,"high":350}},"bill_shape":{"words":["dagger"]},"bill_color":{"words":["black","gray"]},"leg_color":{"words":["gray"]},"crown_color":{"words":["black"]},"face":{"words":["mask"]},"cheek_color":{"words":["white"]},"throat_color":{"words":["white"]},"breast_color":{"words":["white"]},"breast_pattern":{"words":["plain"]},"back_color":{"words":["black","white"]},"wing_pattern":{"words":["spotted"]},"tail_shape":{"words":["pointed"]},"head_shape":{"words":["rounded"]}},"year":["common","common","common","common","common","common","common","common","common","common","common","common"],"main_name":"adult","other_plumages":[]},{"id":12,"name":"Sharp-shinned Hawk","latin":"Accipiter striatus","build":"hawk","recorded":{"length":{"range":{"low":240,"high":340}},"wingspan":{"range":{"low":430,"high":680}},"bill_shape":{"words":["hooked"]},"bill_color":{"words":["black","gray"]},"leg_color":{"words":["yellow"]},"crown_color":{"words":["gray","brown"]},"face":{"words":["plain"]},"cheek_color":{"words":["rufous","buff"]},"throat_color":{"words":["white"]},"breast_color":{"words":["rufous","white"]},"breast_pattern":{"words":["barred","streaked"]},"back_color":{"words":["gray","brown"]},"wing_pattern":{"words":["plain"]},"tail_shape":{"words":["square","notched"]},"head_shape":{"words":["rounded"]}},"year":["common","common","common","common","scarce","scarce","scarce","scarce","common","common","common","common"],"main_name":"adult","other_plumages":[]},{"id":13,"name":"Cooper's Hawk","latin":"Astur cooperii","build":"hawk","recorded":{"length":{"range":{"low":370,"high":450}},"wingspan":{"range":{"low":620,"high":900}},"bill_shape":{"words":["hooked"]},"bill_color":{"words":["black","gray"]},"leg_color":{"words":["yellow"]},"crown_color":{"words":["black","brown"]},"face":{"words":["plain"]},"cheek_color":{"words":["buff","gray"]},"throat_color":{"words":["white"]},"breast_color":{"words":["rufous","white"]},"breast_pattern":{"words":["barred","streaked"]},"back_color":{"words":["gray","brown"]},"wing_pattern":{"words":["plain"]},"tail_shape":{"words":["rounded"]},"head_shape":{"words":["peaked","rounded"]}},"year":["common","common","common","common","common","common","common","common","common","common","common","common"],"main_name":"adult","other_plumages":[]},{"id":14,"name":"Eastern Phoebe","latin":"Sayornis phoebe","build":"flycatcher","recorded":{"length":{"range":{"low":140,"high":170}},"wingspan":{"range":{"low":260,"high":280}},"bill_shape":{"words":["straight"]},"bill_color":{"words":["black"]},"leg_color":{"words":["black"]},"crown_color":{"words":["brown","gray","olive"]},"face":{"words":["plain"]},"cheek_color":{"words":["brown","gray","olive"]},"throat_color":{"words":["white"]},"breast_color":{"words":["white"]},"breast_pattern":{"words":["plain"]},"back_color":{"words":["gray","olive"]},"wing_pattern":{"words":["plain"]},"tail_shape":{"words":["square","notched"]},"head_shape":{"words":["rounded","peaked"]}},"year":["scarce","scarce","common","common","common","common","common","common","common","common","scarce","scarce"],"main_name":"adult","other_plumages":[]},{"id":15,"name":"Alder Flycatcher","latin":"Empidonax alnorum","build":"flycatcher","recorded":{"length":{"range":{"low":130,"high":170}},"wingspan":{"range":{"low":210,"high":240}},"bill_shape":{"words":["straight"]},"bill_color":{"words":["black","orange"]},"leg_color":{"words":["black"]},"crown_color":{"words":["olive"]},"face":{"words":["eye ring","plain"]},"cheek_color":{"words":["olive"]},"throat_color":{"words":["white"]},"breast_color":{"words":["white"]},"breast_pattern":{"words":["plain"]},"back_color":{"words":["olive"]},"wing_pattern":{"words":["barred"]},"tail_shape":{"words":["square","notched"]},"head_shape":{"words":["rounded","peaked"]}},"year":["absent","absent","absent","absent","scarce","scarce","scarce","scarce","scarce","absent","absent","absent"],"main_name":"adult","other_plumages":[]},{"id":16,"name":"Willow Flycatcher","latin":"Empidonax traillii","build":"flycatcher","recorded":{"length":{"range":{"low":130,"high":170}},"wingspan":{"range":{"low":190,"high":240}},"bill_shape":{"words":["straight"]},"bill_color":{"words":["black","orange"]},"leg_color":{"words":["black"]},"crown_color":{"words":["olive"]},"face":{"words":["plain","eye ring"]},"cheek_color":{"words":["olive"]},"throat_color":{"words":["white"]},"breast_color":{"words":["white"]},"breast_pattern":{"words":["plain"]},"back_color":{"words":["olive","brown"]},"wing_pattern":{"words":["barred"]},"tail_shape":{"words":["square","notched"]},"head_shape":{"words":["peaked","rounded"]}},"year":["absent","absent","absent","absent","common","common","common","common","scarce","absent","absent","absent"],"main_name":"adult","other_plumages":[]},{"id":17,"name":"Chipping Sparrow","latin":"Spizella passerina","build":"songbird","recorded":{"length":{"range":{"low":120,"high":150}},"wingspan":{"range":{"low":200,"high":230}},"bill_shape":{"words":["conical"]},"bill_color":{"words":["black","pink"]},"leg_color":{"words":["pink"]},"crown_color":{"words":["rufous"]},"face":{"words":["eye line"]},"cheek_color":{"words":["gray"]},"throat_color":{"words":["white","gray"]},"breast_color":{"words":["gray"]},"breast_pattern":{"words":["plain"]},"back_color":{"words":["brown"]},"wing_pattern":{"words":["barred"]},"tail_shape":{"words":["notched"]},"head_shape":{"words":["rounded"]}},"year":["scarce","scarce","scarce","common","common","common","common","common","common","common","scarce","scarce"],"main_name":"adult","other_plumages":[]},{"id":18,"name":"Field Sparrow","latin":"Spizella pusilla","build":"songbird","recorded":{"length":{"range":{"low":120,"high":150}},"wingspan":{"range":{"low":190,"high":210}},"bill_shape":{"words":["conical"]},"bill_color":{"words":["pink"]},"leg_color":{"words":["pink"]},"crown_color":{"words":["rufous"]},"face":{"words":["eye ring"]},"cheek_color":{"words":["gray"]},"throat_color":{"words":["white","gray"]},"breast_color":{"words":["buff","gray"]},"breast_pattern":{"words":["plain"]},"back_color":{"words":["brown"]},"wing_pattern":{"words":["barred"]},"tail_shape":{"words":["notched"]},"head_shape":{"words":["rounded"]}},"year":["common","common","common","common","common","common","common","common","common","common","common","common"],"main_name":"adult","other_plumages":[]},{"id":19,"name":"Caspian Tern","latin":"Hydroprogne caspia","build":"gull","recorded":{"length":{"range":{"low":470,"high":560}},"wingspan":{"range":{"low":1250,"high":1400}},"bill_length":{"range":{"low":620,"high":770}},"bill_shape":{"words":["dagger"]},"bill_color":{"words":["red"]},"leg_color":{"words":["black"]},"crown_color":{"words":["black"]},"cheek_color":{"words":["white"]},"throat_color":{"words":["white"]},"breast_color":{"words":["white"]},"breast_pattern":{"words":["plain"]},"back_color":{"words":["gray"]},"wing_pattern":{"words":["plain"]},"tail_shape":{"words":["notched"]},"head_shape":{"words":["peaked"]}},"year":["absent","absent","absent","common","common","scarce","scarce","common","common","scarce","absent","absent"],"main_name":"adult","other_plumages":[]},{"id":20,"name":"Least Tern","latin":"Sternula antillarum","build":"gull","recorded":{"length":{"range":{"low":210,"high":230}},"wingspan":{"range":{"low":480,"high":530}},"bill_length":{"range":{"low":250,"high":300}},"bill_shape":{"words":["dagger"]},"bill_color":{"words":["yellow","black"]},"leg_color":{"words":["yellow","orange"]},"crown_color":{"words":["black"]},"face":{"words":["eye line"]},"cheek_color":{"words":["white"]},"throat_color":{"words":["white"]},"breast_color":{"words":["white"]},"breast_pattern":{"words":["plain"]},"back_color":{"words":["gray"]},"wing_pattern":{"words":["plain"]},"tail_shape":{"words":["forked"]},"head_shape":{"words":["rounded"]}},"year":["absent","absent","absent","scarce","common","common","common","common","scarce","absent","absent","absent"],"main_name":"adult","other_plumages":[]},{"id":21,"name":"Mallard","latin":"Anas platyrhynchos","build":"duck","recorded":{"length":{"range":{"low":500,"high":650}},"wingspan":{"range":{"low":820,"high":950}},"bill_length":{"range":{"low":500,"high":610}},"bill_shape":{"words":["flat"]},"bill_color":{"words":["yellow"]},"leg_color":{"words":["orange"]},"crown_color":{"words":["green"]},"face":{"words":["plain"]},"cheek_color":{"words":["green"]},"throat_color":{"words":["green"]},"breast_color":{"words":["brown"]},"breast_pattern":{"words":["plain"]},"back_color":{"words":["gray"]},"wing_pattern":{"words":["plain"]},"tail_shape":{"words":["pointed"]},"head_shape":{"words":["rounded"]}},"year":["common","common","common","common","common","common","common","common","common","common","common","common"],"main_name":"male","other_plumages":[{"id":1,"name":"female","own":{"length":{"range":{"low":500,"high":600}},"bill_color":{"words":["orange","black"]},"crown_color":{"words":["brown"]},"face":{"words":["eye line"]},"cheek_color":{"words":["buff"]},"throat_color":{"words":["buff"]},"breast_color":{"words":["buff","brown"]},"breast_pattern":{"words":["streaked","spotted"]},"back_color":{"words":["brown"]},"wing_pattern":{"words":["spotted"]}}}]}],"plates":[{"stet_version":2,"id":1,"title":"Shorebirds of the Mudflats","bird_ids":[{"species":1},{"species":3},{"species":4}],"blocks":["silhouettes","seasons"],"pinned":[],"left_out":[],"note":"","is_solid":false},{"stet_version":2,"id":2,"title":"White Egrets","bird_ids":[{"species":7},{"species":8},{"species":9}],"blocks":["silhouettes","comparison","seasons"],"pinned":["bill_color"],"left_out":[],"note":"","is_solid":false},{"stet_version":2,"id":3,"title":"Hawks at the Feeder","bird_ids":[{"species":12},{"species":13}],"blocks":["silhouettes","flight","note"],"pinned":["tail_shape","length"],"left_out":[],"note":"Females are much larger than males, so a big Sharp-shinned comes close to a small Cooper's. Look at the tail first.","is_solid":false},{"stet_version":2,"id":4,"title":"Confusing Flycatchers","bird_ids":[{"species":14},{"species":15},{"species":16}],"blocks":["silhouettes","seasons"],"pinned":[],"left_out":[],"note":"","is_solid":false}],"own_traits":[],"last_id":21}