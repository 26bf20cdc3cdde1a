{"serial":{"model":"trainer","number":11},"capsule":{"hull":{"nozzles":[{"side":"left","mount":"nose_ahead"},{"side":"left","mount":"nose_out"},{"side":"left","mount":"tail_out"},{"side":"left","mount":"base_astern"},{"side":"right","mount":"nose_ahead"},{"side":"right","mount":"nose_out"},{"side":"right","mount":"tail_out"},{"side":"right","mount":"base_astern"}]},"wiring":{"nozzles":[4,5,3,6,2,7,0,1],"dead":7}},"fuel":14,"readings":[{"pair":{"first":"a","second":"b"},"effect":{"sideways":-1,"forward":-1,"spin":-2}}],"diagram":{"places":[1,null,null,null,null,null,null,null],"dead":1},"hints":[],"has_missed":false,"stage":"working","star_limit":3}
