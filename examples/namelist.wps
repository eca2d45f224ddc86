&share
 wrf_core = 'ARW',
 max_dom = 3,
 start_date = 3*'2026-06-01_00:00:00',
 end_date   = 3*'2026-06-02_00:00:00',
 interval_seconds = 21600,
/

&geogrid
 parent_id         = 1, 1, 2,
 parent_grid_ratio = 1, 2*3,
 i_parent_start    = 1, 31, 31,
 j_parent_start    = 1, 26, 31,
 e_we              = 101, 121, 151,  ! points, so one more than the cells
 e_sn              = 81, 91, 91,
 geog_data_res     = '10m', '2m', '30s',
 dx = 27000,
 dy = 27000,
 map_proj  = 'lambert',
 ref_lat   = 39.7,
 ref_lon   = -105.0,
 truelat1  = 30.0,
 truelat2  = 60.0,
 stand_lon = -105.0,
 geog_data_path = '../WPS_GEOG/',
/

&metgrid
 fg_name = 'FILE', 'SST',
/
