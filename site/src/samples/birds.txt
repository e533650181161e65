Whimbrel | Numenius phaeopus | shorebird | ...##-###-..
length=43-46 wingspan=76-89 bill_length=75-100 bill_shape=downcurved bill_color=black/brown
leg_color=gray crown_color=brown face=eyebrow cheek_color=buff throat_color=white/buff
breast_color=buff breast_pattern=streaked back_color=brown wing_pattern=spotted
tail_shape=square head_shape=rounded

Marbled Godwit | Limosa fedoa | shorebird | ----..-###--
length=42-48 wingspan=70-88 bill_length=82-130 bill_shape=upturned bill_color=pink/orange
leg_color=gray/black crown_color=brown face=eyebrow/plain cheek_color=buff throat_color=buff/white
breast_color=buff breast_pattern=barred/plain back_color=brown wing_pattern=spotted
tail_shape=square head_shape=rounded

Willet | Tringa semipalmata | shorebird | ---######---
length=33-41 wingspan=60-70 bill_length=50-67 bill_shape=straight bill_color=gray/black
leg_color=gray crown_color=gray/brown face=eye_ring cheek_color=gray throat_color=white
breast_color=white/gray/buff breast_pattern=plain/barred back_color=gray/brown
wing_pattern=plain/spotted tail_shape=square head_shape=rounded

Greater Yellowlegs | Tringa melanoleuca | shorebird | --###-#####-
length=29-33 wingspan=60-74 bill_length=50-61 bill_shape=straight/upturned bill_color=black/gray
leg_color=yellow crown_color=gray/brown face=eye_ring cheek_color=gray throat_color=white
breast_color=white breast_pattern=streaked/barred back_color=gray/brown wing_pattern=spotted
tail_shape=square head_shape=rounded

Lesser Yellowlegs | Tringa flavipes | shorebird | ..-##-####-.
length=23-27 wingspan=59-64 bill_length=32-40 bill_shape=straight bill_color=black
leg_color=yellow crown_color=gray/brown face=eye_ring cheek_color=gray throat_color=white
breast_color=white breast_pattern=streaked back_color=gray/brown wing_pattern=spotted
tail_shape=square head_shape=rounded

Long-billed Curlew | Numenius americanus | shorebird | ............
length=50-65 wingspan=62-90 bill_length=113-219 bill_shape=downcurved bill_color=brown/black
leg_color=gray crown_color=brown face=plain cheek_color=buff throat_color=buff/white
breast_color=buff breast_pattern=streaked/plain back_color=brown wing_pattern=spotted
tail_shape=square head_shape=rounded

Great Egret | Ardea alba | heron | --########--
length=94-104 wingspan=131-145 bill_length=105-125 bill_shape=dagger bill_color=yellow/orange
leg_color=black crown_color=white face=plain cheek_color=white throat_color=white
breast_color=white breast_pattern=plain back_color=white wing_pattern=plain
tail_shape=square head_shape=rounded

Snowy Egret | Egretta thula | heron | ..-#######-.
length=56-66 wingspan=95-105 bill_length=75-90 bill_shape=dagger bill_color=black
leg_color=black/olive crown_color=white face=plain cheek_color=white throat_color=white
breast_color=white breast_pattern=plain back_color=white wing_pattern=plain
tail_shape=square head_shape=crested/rounded

Cattle Egret | Ardea ibis | heron | ...-#####-..
length=46-56 wingspan=88-96 bill_length=52-60 bill_shape=dagger bill_color=yellow/orange
leg_color=yellow/black crown_color=buff/white face=plain cheek_color=white throat_color=white
breast_color=white/buff breast_pattern=plain back_color=white/buff wing_pattern=plain
tail_shape=square head_shape=rounded

Downy Woodpecker | Dryobates pubescens | woodpecker | ############
length=14-18 wingspan=25-30 bill_length=14-18 bill_shape=dagger bill_color=black/gray
leg_color=gray crown_color=black face=mask cheek_color=white throat_color=white
breast_color=white breast_pattern=plain back_color=black/white wing_pattern=spotted
tail_shape=pointed head_shape=rounded

Hairy Woodpecker | Dryobates villosus | woodpecker | ############
length=18-26 wingspan=33-41 bill_length=26-35 bill_shape=dagger bill_color=black/gray
leg_color=gray crown_color=black face=mask cheek_color=white throat_color=white
breast_color=white breast_pattern=plain back_color=black/white wing_pattern=spotted
tail_shape=pointed head_shape=rounded

Sharp-shinned Hawk | Accipiter striatus | hawk | ####----####
length=24-34 wingspan=43-68 bill_shape=hooked bill_color=black/gray leg_color=yellow
crown_color=gray/brown face=plain cheek_color=rufous/buff throat_color=white
breast_color=rufous/white breast_pattern=barred/streaked back_color=gray/brown wing_pattern=plain
tail_shape=square/notched head_shape=rounded

Cooper's Hawk | Astur cooperii | hawk | ############
length=37-45 wingspan=62-90 bill_shape=hooked bill_color=black/gray leg_color=yellow
crown_color=black/brown face=plain cheek_color=buff/gray throat_color=white
breast_color=rufous/white breast_pattern=barred/streaked back_color=gray/brown wing_pattern=plain
tail_shape=rounded head_shape=peaked/rounded

Eastern Phoebe | Sayornis phoebe | flycatcher | --########--
length=14-17 wingspan=26-28 bill_shape=straight bill_color=black leg_color=black
crown_color=brown/gray/olive face=plain cheek_color=brown/gray/olive throat_color=white
breast_color=white breast_pattern=plain back_color=gray/olive wing_pattern=plain
tail_shape=square/notched head_shape=rounded/peaked

Alder Flycatcher | Empidonax alnorum | flycatcher | ....-----...
length=13-17 wingspan=21-24 bill_shape=straight bill_color=black/orange leg_color=black
crown_color=olive face=eye_ring/plain cheek_color=olive throat_color=white
breast_color=white breast_pattern=plain back_color=olive wing_pattern=barred
tail_shape=square/notched head_shape=rounded/peaked

Willow Flycatcher | Empidonax traillii | flycatcher | ....####-...
length=13-17 wingspan=19-24 bill_shape=straight bill_color=black/orange leg_color=black
crown_color=olive face=plain/eye_ring cheek_color=olive throat_color=white
breast_color=white breast_pattern=plain back_color=olive/brown wing_pattern=barred
tail_shape=square/notched head_shape=peaked/rounded

Chipping Sparrow | Spizella passerina | songbird | ---#######--
length=12-15 wingspan=20-23 bill_shape=conical bill_color=black/pink leg_color=pink
crown_color=rufous face=eye_line cheek_color=gray throat_color=white/gray
breast_color=gray breast_pattern=plain back_color=brown wing_pattern=barred
tail_shape=notched head_shape=rounded

Field Sparrow | Spizella pusilla | songbird | ############
length=12-15 wingspan=19-21 bill_shape=conical bill_color=pink leg_color=pink
crown_color=rufous face=eye_ring cheek_color=gray throat_color=white/gray
breast_color=buff/gray breast_pattern=plain back_color=brown wing_pattern=barred
tail_shape=notched head_shape=rounded

Caspian Tern | Hydroprogne caspia | gull | ...##--##-..
length=47-56 wingspan=125-140 bill_length=62-77 bill_shape=dagger bill_color=red
leg_color=black crown_color=black cheek_color=white throat_color=white
breast_color=white breast_pattern=plain back_color=gray wing_pattern=plain
tail_shape=notched head_shape=peaked

Least Tern | Sternula antillarum | gull | ...-####-...
length=21-23 wingspan=48-53 bill_length=25-30 bill_shape=dagger bill_color=yellow/black
leg_color=yellow/orange crown_color=black face=eye_line cheek_color=white throat_color=white
breast_color=white breast_pattern=plain back_color=gray wing_pattern=plain
tail_shape=forked head_shape=rounded

Mallard | Anas platyrhynchos | duck | ############
male:
length=50-65 wingspan=82-95 bill_length=50-61 bill_shape=flat bill_color=yellow
leg_color=orange crown_color=green face=plain cheek_color=green throat_color=green
breast_color=brown breast_pattern=plain back_color=gray wing_pattern=plain
tail_shape=pointed head_shape=rounded
female:
length=50-60 bill_color=orange/black crown_color=brown face=eye_line cheek_color=buff
throat_color=buff breast_color=buff/brown breast_pattern=streaked/spotted back_color=brown
wing_pattern=spotted
