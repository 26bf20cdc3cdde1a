{"serial":{"model":"derelict","number":777},"capsule":{"hull":{"nozzles":[{"side":"left","mount":"nose_canted"},{"side":"left","mount":"waist_out"},{"side":"left","mount":"tail_canted"},{"side":"left","mount":"base_astern"},{"side":"right","mount":"nose_ahead"},{"side":"right","mount":"nose_canted"},{"side":"right","mount":"nose_out"},{"side":"right","mount":"waist_canted"}]},"wiring":{"nozzles":[1,3,6,7,0,2,4,5],"dead":3}},"fuel":6,"readings":[{"pair":{"first":"a","second":"b"},"effect":{"sideways":1,"forward":0,"spin":-1}},{"pair":{"first":"a","second":"c"},"effect":{"sideways":0,"forward":0,"spin":-4}},{"pair":{"first":"a","second":"d"},"effect":{"sideways":0,"forward":1,"spin":-2}}],"diagram":{"places":[null,null,null,null,null,null,null,null]},"hints":[{"first":"a","second":"b"}],"has_missed":false,"stage":"working","star_limit":3}
