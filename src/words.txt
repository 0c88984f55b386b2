air ant ash awe bay bed bee bog bud bug cat cob cow cub day dew dig doe dry ear eat eel egg elf elm
ewe fig fir fly fog fox fun hay hen hoe hop hue hum hut ice inn ivy jam jar jay joy key koi leg log
mew mix moo mow mud nap net new nut oak oar oat old owl paw pea pet pie pig pip pod pot ram raw red
row rye sap sea sip sky sod sow soy sun tea tin toe top tub urn web wet yam yew zoo

acre aloe arch area bale bark barn bath beak beam bean bear beet bell bend bird blue boat boot bowl
brew bulb burr bush buzz cake calf calm cane cart cave clay coal coat coil cold cone cool coop core
corn crab crop crow curl damp dark dawn deep deer dell dill dirt dove doze drip drop duck dune dusk
dust east easy echo edge fair farm fawn feed fern fish flax flea foal foam food foot frog gale gate
glen glow gnat goat gold good grow grub gust hail hare hawk haze heap heat herb hide hill hive hole
home hoof hoop hoot hose idea iris kale kite kiwi knot lake lamb lane lark lawn lazy leaf leap leek
lily lime loam loop mare maze meal mild mint mist mole moon moor moss moth neat nest newt nook noon
oboe okra ooze open oval pail palm park path peak pear peat peel pine plot plum pond pony pool posy
rain rake reap reed rest rice ripe road roam rock roof root rope rose ruby sage sail sand seal seed
shed silk sloe slow slug snow soak soft soil song soon soup sour star stem swan tail tame teal tidy
toad tree trim tuft turf turn twig vase vine wade walk wand warm wasp wave weed well west wild wind
wing wood wool worm wren yard yarn year zest

acorn adore agave aisle alder algae alive aloft amber apple apron arbor aroma aspen aster awake
azure basil beach beard beech birch bloom bough bower bread briar brook broom brush bunch cacao
cedar chard chick chill chirp chive cider clear cloud clove cocoa coral crane crawl cream creek
creep cress crisp croak cumin curly daisy dance delve ditch dream drift eager eagle early earth
eaves egret elder ember fable fairy fauna feast fence field finch float flock flora flour fresh
frond frost fruit geese glade gleam glide glove gnome goose gorse gourd grain grape grass graze
green grove guava haven hazel heart heath hedge heron holly honey horse house humid juice koala
larch larva leafy lemon light lilac loamy loose lotus lucky lupin magic maize mango maple marsh
melon moist moose mound mouse muddy night noise oasis ocean olive onion otter patch peace peach
pearl pecan peony perch petal piano plant plume prune quail queen quiet quill radio rainy raven
ridge ripen river robin roost round rowan royal salad sauce scent sedge shade sheaf sheep shell
shoot shore shrew shrub sleep sleet slide slope smile snail snake snout spade spice spore sprig
stalk stoat stone stork storm straw stump sugar swarm sweet swift swirl swoop thorn thyme tiger
toast trail trout trunk tuber tulip twine twirl twist vista water weave wheat wheel windy yeast
yield young

acacia almond animal autumn avenue azalea badger bamboo banana barley basket beauty beaver beetle
border bounce branch breeze bridge bright bucket cactus canary canopy celery cereal cheese cicada
clover cobweb cocoon coffee cookie cosmos crocus cuckoo dahlia damson dapple donkey doodle dragon
earthy earwig endive falcon farmer fennel fleece flower forage forest fungus garden garlic gentle
ginger golden gopher gravel ground hollow iguana insect island jungle kernel ladder lagoon laurel
leaves legume lentil lichen lizard lovely magpie mallow meadow mellow mimosa nature nectar nestle
nettle noodle nutmeg orange orchid oriole papaya peanut picnic pigeon pillow planet pollen poplar
potato purple quince rabbit radish raisin ribbon ripple rustle season secret sesame shadow shears
shovel shower silver snooze sorrel spider spiral spring sprout spruce squash squirm stream summer
sunlit teapot teasel thatch thrush timber tomato trowel tunnel turtle valley velvet violet voyage
walnut wander weasel weevil willow window wonder yellow zigzag zinnia

acreage anemone apricot arugula avocado balloon beehive begonia blossom bonfire bouquet bracken
caraway chicory coconut compost cottage cowslip cricket dewdrop drizzle evening feather firefly
foliage freesia garland gateway gosling haycart heather hickory holiday iceberg jasmine juniper
lettuce lobelia meander monarch oatmeal orchard oregano outdoor parsley peacock pergola petunia
prairie pumpkin raccoon rainbow redwood rhubarb rosebud saffron sapling seaside seaweed skylark
slither spinach sunbeam sundial swallow tadpole tendril terrace thistle thunder topiary topsoil
treetop trellis verbena weather
