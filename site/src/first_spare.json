{"stamp":1803891586001,"save":"{\"firm\":{\"plots\":[{\"stretch\":\"teeth\",\"account\":{\"old_chart\":{\"rod\":\"league\",\"steps\":2,\"gap\":34210},\"entries\":[{\"report\":{\"rod\":\"mile\",\"steps\":9,\"gap\":58136},\"pay\":214006}],\"record\":628376,\"drawn\":0}},{\"stretch\":\"gannet\",\"account\":{\"old_chart\":{\"rod\":\"league\",\"steps\":1,\"gap\":161039},\"entries\":[],\"record\":351119,\"drawn\":0}},{\"stretch\":\"loch\",\"account\":{\"old_chart\":{\"rod\":\"league\",\"steps\":2,\"gap\":64329},\"entries\":[],\"record\":444489,\"drawn\":0}},{\"stretch\":\"marbles\",\"account\":{\"old_chart\":{\"rod\":\"league\",\"steps\":1,\"gap\":116474},\"entries\":[],\"record\":306554,\"drawn\":0}},{\"stretch\":\"wreckers\",\"account\":{\"old_chart\":{\"rod\":\"league\",\"steps\":2,\"gap\":112050},\"entries\":[],\"record\":492210,\"drawn\":0},\"job\":{\"stet_version\":2,\"walk\":{\"rod\":\"mile\",\"peg\":{\"mark\":0,\"point\":{\"x\":367488,\"y\":-354816}},\"steps\":0},\"party\":[\"pym\"],\"effort\":0}},{\"stretch\":\"strand\",\"account\":{\"old_chart\":{\"rod\":\"league\",\"steps\":1,\"gap\":112623},\"entries\":[],\"record\":302703,\"drawn\":0}},{\"stretch\":\"saltings\",\"account\":{\"old_chart\":{\"rod\":\"league\",\"steps\":1,\"gap\":106432},\"entries\":[],\"record\":296512,\"drawn\":0}},{\"stretch\":\"sands\",\"account\":{\"old_chart\":{\"rod\":\"league\",\"steps\":1,\"gap\":88276},\"entries\":[],\"record\":278356,\"drawn\":0}},{\"stretch\":\"stair\",\"account\":{\"old_chart\":{\"rod\":\"league\",\"steps\":1,\"gap\":177526},\"entries\":[],\"record\":367606,\"drawn\":0}},{\"stretch\":\"rattle\",\"account\":{\"old_chart\":{\"rod\":\"league\",\"steps\":1,\"gap\":158591},\"entries\":[],\"record\":348671,\"drawn\":0}}],\"outfit\":{\"rod\":\"mile\",\"surveyor\":\"anning\",\"kit\":\"shoes\",\"has_clerk\":false},\"purse\":127606,\"spent\":86400},\"clock\":1803891586000,\"is_clerk_on_duty\":true}"}