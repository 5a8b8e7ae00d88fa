# A ring of forty birds. Near its switch, each one swings in toward the next in the ring, and
# further out their wings cross.

arm auk      travel 1000  near 720..780   pose 200
arm avocet   travel 1000  near 150..230   pose 850
arm bittern  travel 1000  near 600..710   pose 700
arm bunting  travel 1000  near 120..190   pose 850
arm condor   travel 1000  near 490..530   pose 750
arm crane    travel 1000  near 0..130     pose 800
arm crow     travel 1000  near 290..370   pose 250
arm curlew   travel 1000  near 30..120    pose 100
arm dipper   travel 1000  near 830..870   pose 950
arm dove     travel 1000  near 480..520   pose 400
arm dunlin   travel 1000  near 30..130    pose 900
arm eagle    travel 1000  near 560..630   pose 850
arm egret    travel 1000  near 290..410   pose 650
arm eider    travel 1000  near 860..930   pose 450
arm falcon   travel 1000  near 370..480   pose 100
arm finch    travel 1000  near 710..810   pose 250
arm gannet   travel 1000  near 800..860   pose 550
arm grebe    travel 1000  near 420..470   pose 900
arm gull     travel 1000  near 640..740   pose 400
arm harrier  travel 1000  near 360..440   pose 850
arm heron    travel 1000  near 500..620   pose 150
arm ibis     travel 1000  near 310..420   pose 700
arm jay      travel 1000  near 850..950   pose 350
arm kestrel  travel 1000  near 700..790   pose 650
arm kite     travel 1000  near 560..610   pose 900
arm lark     travel 1000  near 200..250   pose 900
arm linnet   travel 1000  near 470..570   pose 850
arm martin   travel 1000  near 30..180    pose 850
arm osprey   travel 1000  near 390..430   pose 700
arm owl      travel 1000  near 210..350   pose 350
arm petrel   travel 1000  near 290..410   pose 100
arm plover   travel 1000  near 690..760   pose 950
arm quail    travel 1000  near 510..580   pose 900
arm raven    travel 1000  near 730..820   pose 650
arm rook     travel 1000  near 340..450   pose 950
arm snipe    travel 1000  near 0..130     pose 700
arm stork    travel 1000  near 650..800   pose 300
arm swift    travel 1000  near 710..830   pose 400
arm tern     travel 1000  near 70..170    pose 850
arm wren     travel 1000  near 720..810   pose 950

collide auk      150..300  with avocet   0..300
collide avocet   250..400  with bittern  0..150
collide avocet   650..850  with bittern  750..950
collide bittern  300..450  with bunting  0..300
collide bunting  650..850  with condor   500..700
collide condor   100..250  with crane    0..150
collide crane    100..250  with crow     0..150
collide crane    750..950  with crow     750..950
collide crow     100..200  with curlew   0..250
collide curlew   650..850  with dipper   500..700
collide dipper   350..500  with dove     0..250
collide dove     200..350  with dunlin   0..300
collide dove     450..650  with dunlin   450..650
collide dunlin   200..350  with eagle    0..250
collide eagle    550..750  with egret    700..900
collide egret    300..400  with eider    0..350
collide eider    100..200  with falcon   0..150
collide eider    600..800  with falcon   500..700
collide falcon   350..500  with finch    0..350
collide finch    450..650  with gannet   600..800
collide gannet   350..500  with grebe    0..300
collide grebe    150..250  with gull     0..250
collide grebe    450..650  with gull     750..950
collide gull     100..250  with harrier  0..250
collide harrier  450..650  with heron    650..850
collide heron    100..200  with ibis     0..350
collide ibis     350..450  with jay      0..300
collide ibis     500..700  with jay      550..750
collide jay      100..200  with kestrel  0..350
collide kestrel  450..650  with kite     550..750
collide kite     300..450  with lark     0..250
collide lark     150..300  with linnet   0..350
collide lark     750..950  with linnet   500..700
collide linnet   200..350  with martin   0..200
collide martin   550..750  with osprey   750..950
collide osprey   150..250  with owl      0..150
collide owl      150..300  with petrel   0..250
collide owl      650..850  with petrel   650..850
collide petrel   200..350  with plover   0..250
collide plover   650..850  with quail    650..850
collide quail    100..250  with raven    0..150
collide raven    250..350  with rook     0..200
collide raven    650..850  with rook     650..850
collide rook     100..250  with snipe    0..250
collide snipe    550..750  with stork    450..650
collide stork    100..250  with swift    0..150
collide swift    250..350  with tern     0..150
collide swift    500..700  with tern     500..700
collide tern     300..450  with wren     0..200
collide wren     450..650  with auk      600..800
