# Words with no rhyme in these lists, laid out as in short-vowels.txt. They can't take a new
# opening, but he has to know them to slip the words around them.
ER P AH L: purple; AO R IH N JH: orange; IH L V ER: silver; OW L D AH N: golden; UH D AH N: wooden
AY AH N T: giant=JH; IH N AO R M AH S: enormous; AE JH IH K: magic; AE NG G R IY: angry; AH NG G R IY: hungry
AE N S IY: fancy; AH V L IY: lovely; UW T AH F AH L: beautiful=B.Y; AH G L IY: ugly; EH V IY: heavy; EH M P T IY: empty
ER T IY: dirty; OY Z IY: noisy; AY AH T: quiet; EH N D L IY: friendly; AH Z IY: fuzzy; UW K IY: spooky
OW Z AH N: frozen; OW K AH N: broken; IH K AH D: wicked; IH N V IH Z AH B AH L: invisible; EH L V AH T: velvet
AE S T IH K: plastic; EY B IY: baby; EH V AH N: seven; AO N T IH D: haunted; IY K R AH T: secret; AO L T IY: salty
EH L AH F AH N T: elephant; AY N AH S AO R: dinosaur; UW N IH K AO R N: unicorn=Y; AY G ER: tiger; AY AH N: lion
ER AE F: giraffe=JH; IY B R AH: zebra; EH NG G W IH N: penguin; AE N D AH: panda; AA K T AH P UH S: octopus
AA L F IH N: dolphin; AE M S T ER: hamster; IH K AH N: chicken; AA NG K IY: donkey; ER AH L: squirrel
AH T ER F L AY: butterfly; AA N S T ER: monster; AA B S T ER: lobster; AO L R AH S: walrus; OY S T ER: oyster
AA K AH D AY L: crocodile; AE NG G ER UW: kangaroo; IH P OW: hippo; EH JH HH AA G: hedgehog; AE JH ER: badger
AO R M AW S: dormouse; AH M IH NG G OW: flamingo; IY T AH L: beetle; IH JH AH N: pigeon; AA M AH: llama=L
OW B AA T: robot; AY R AH T: pirate; IH N S EH S: princess; AA K T ER: doctor; ER M EY D: mermaid; AH CH AH S: duchess
AA B L IH N: goblin; OW M AE N: snowman; IH L D R AH N: children; UH M AH N: woman; AE P T AH N: captain
IY T S AH: pizza; AH N AE N AH: banana; AO K L AH T: chocolate; AE N D W IH CH: sandwich; ER G ER: burger
EH M AH N: lemon; EH L AH N: melon; AH T EY T OW: potato; AH M EY T OW: tomato; AO S IH JH: sausage
AE N K EY K: pancake; AH P K EY K: cupcake; IH S K IH T: biscuit; UH D IH NG: pudding; UH G ER: sugar=SH; EH P ER: pepper
AO B EH R IY: strawberry; AA P K AO R N: popcorn; AH N Y AH N: onion; AE B IH JH: cabbage; EY K AH N: bacon
IY N AH T: peanut; AH M P K IH N: pumpkin; AH SH R UW M: mushroom; AA F AH L: waffle; OW N AH T: doughnut
IY P AA T: teapot; IY K AH P: teacup; AO S ER: saucer; AH M B R EH L AH: umbrella; AH L UW N: balloon
IH N D OW: window; AA T AH L: bottle; AH K IH T: bucket; AE NG K IH T: blanket; EH N S AH L: pencil; IH R ER: mirror
IY AE N OW: piano; IH T AA R: guitar; AH M P Y UW T ER: computer; IH B AH N: ribbon; AA R P IH T: carpet
AW Z ER Z: trousers; AE K T ER: tractor; EY N B OW: rainbow; AA R D AH N: garden; IH CH AH N: kitchen
AO R AH S T: forest; AY L AH N D: island; AE L AH S: palace; IH NG G ER: finger; IY D AH L: needle
ER TH D EY: birthday; EH K CH ER: lecture; OW F AH: sofa; UH SH AH N: cushion; AE N AH T: planet
IY N Z: jeans; AE N T S: pants; AO R T S: shorts
AO R M AY S: dormice; OW M EH N: snowmen; IH M AH N: women; AE V Z: calves; AA K S AH N: oxen
AH T EY T OW Z: potatoes; AH M EY T OW Z: tomatoes; IH Z IH Z: quizzes
