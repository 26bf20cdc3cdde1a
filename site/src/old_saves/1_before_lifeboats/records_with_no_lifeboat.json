{"stars":{"trainer":0,"freighter":2,"prototype":0},"tested":[{"model":"freighter","number":1},{"model":"prototype","number":5}],"flown":[{"model":"freighter","number":1}]}
