{"serial":{"model":"lifeboat","number":1813},"capsule":{"hull":{"nozzles":[{"side":"left","mount":"shoulder_canted"},{"side":"left","mount":"tail_out"},{"side":"left","mount":"tail_astern"},{"side":"left","mount":"base_astern"},{"side":"right","mount":"nose_ahead"},{"side":"right","mount":"shoulder_canted"},{"side":"right","mount":"waist_out"},{"side":"right","mount":"base_astern"}]},"wiring":{"nozzles":[1,0,5,6,3,2,4,7],"dead":2}},"fuel":11,"readings":[{"pair":{"first":"a","second":"b"},"effect":{"sideways":2,"forward":-1,"spin":-4}}],"diagram":{"places":[0,null,null,null,null,null,null,null]},"hints":[],"has_missed":false,"stage":"working","star_limit":3,"chart":{"prices":[2,1,2,1,3,null,4,5,5,4,5,null,1,1,3,4,4,1,4,null,1,null,5,1,1,null,1,null]}}
