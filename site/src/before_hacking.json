{"game":{"seed":3,"players":["Ann","Bo","Cy"],"earlier":[],"round":{"hand":{"tiles":[{"color":"green","face":{"animal":"cat"}},{"color":"green","face":{"animal":"goat"}},{"color":"red","face":{"letter":"e"}},{"color":"green","face":{"digit":2}},{"color":"yellow","face":{"digit":9}},{"color":"yellow","face":{"letter":"k"}},{"color":"yellow","face":{"animal":"bee"}}],"used":3,"spares":[{"color":"green","face":{"letter":"h"}},{"color":"blue","face":{"letter":"t"}},{"color":"red","face":{"digit":3}},{"color":"green","face":{"digit":6}},{"color":"yellow","face":{"animal":"spider"}},{"color":"yellow","face":{"animal":"duck"}}],"exchanges_left":2},"requirements":[{"measures":["length",{"at_least":3}]},{"escorted":[{"species":"goat"},{"colored":"red"}]},{"outnumbers":[{"suit":"digit"},{"suit":"letter"}]}],"deck":[{"escorted":[{"species":"goat"},{"colored":"red"}]},{"outnumbers":[{"suit":"digit"},{"suit":"letter"}]},{"escorted":[{"species":"cat"},"odd"]},{"apart":[{"species":"cat"},"odd"]},"matching_ends",{"sorted":"animal"},{"placed":["last",{"suit":"digit"}]},{"measures":["digit_sum","odd"]},{"measures":["colors",{"at_least":3}]},{"outnumbers":[{"suit":"animal"},{"suit":"letter"}]},{"apart":[{"suit":"digit"},{"suit":"animal"}]},{"measures":[{"count":"even"},{"at_least":1}]},{"measures":["digit_sum",{"at_most":15}]},{"apart":[{"species":"goat"},"consonant"]},{"measures":[{"count":{"suit":"digit"}},{"exactly":2}]},{"measures":["length",{"at_least":5}]},{"ahead_of":[{"suit":"animal"},{"suit":"letter"}]},{"placed":["first",{"suit":"animal"}]},{"measures":["length","odd"]},{"ahead_of":[{"suit":"letter"},{"suit":"digit"}]},{"measures":[{"count":"odd"},{"at_least":1}]},{"measures":["legs",{"at_most":12}]},{"measures":["legs",{"exactly":10}]},{"measures":[{"count":{"suit":"letter"}},{"exactly":1}]},{"sorted":"digit"}],"pot":40,"stage":"open"}},"vault":{"Guest":{"total":10,"best_pot":10}}}