# printrun

Works out how many sheets a booklet order needs at each stage, allowing for spoilage.
