name,east,north,code,phases,neighbors
Harbor-1,512000,5400000,0,1 2 3,Harbor-2 Mill-1 Station
Harbor-2,512000,5400000,1,1 2 3,Harbor-1 Station Old-Tower Bridge
Mill-1,510600,5401500,2,1 2 3,Harbor-1 Mill-2 Station
Mill-2,510600,5401500,3,1 2 3,Mill-1 School Hospital
Station,512400,5401700,4,1 2 3,Harbor-1 Harbor-2 Mill-1 Market Hospital
Old-Tower,514000,5400300,5,1,Harbor-2 Market
Bridge,514100,5400400,1,2 3,Harbor-2 Market Stadium
Market,514200,5402100,6,1 2 3,Station Old-Tower Bridge Stadium Park-1
Hospital,511800,5403300,7,1 2 3,Mill-2 Station School Park-1
School,509900,5403600,8,1 2 3,Mill-2 Hospital Farm
Park-1,513600,5403900,9,1 2 3,Market Hospital Park-2
Park-2,513600,5403900,0,1 2 3,Park-1 Stadium Airport
Stadium,515900,5402500,4,3,Bridge Market Park-2 Airport
Airport,517200,5405400,2,1 2 3,Park-2 Stadium Depot
Farm,507300,5405800,5,1 2 3,School
Depot,519800,5406100,,3,Airport
